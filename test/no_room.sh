#!/bin/bash
# Checks that with no room left, a newcomer never displaces a hub that has finished a line. It gets
# the program's path in PROGRAM, and a free port in PORT.
set -u
trap '' PIPE  # A newcomer may be closed before it writes.

fail() { echo "$1" >&2; exit 1; }

mkfifo output
(ulimit -n 256 && exec "$PROGRAM") > output &
server=$!
trap 'kill -KILL "$server" 2> /dev/null' EXIT
exec 3< output
read -r -t 20 _ <&3 || fail "the server didn't start"

# Every other hub is left in the middle of its second line.
hubs=()
for at in {0..299}; do
  exec {hub}<> "/dev/tcp/127.0.0.1/$PORT"
  printf 'TICK 0\n' >&"$hub" 2> /dev/null
  if read -r -t 20 -u "$hub" _ 2> /dev/null; then
    hubs[at]=$hub
    if ((at % 2)); then printf 'TICK' >&"$hub"; fi
  else
    exec {hub}>&-
  fi
done

((0 < ${#hubs[@]} && ${#hubs[@]} < 300)) || fail "${#hubs[@]} of 300 hubs were served"
for at in "${!hubs[@]}"; do
  hub=${hubs[at]}
  if ((at % 2)); then printf ' 0\n' >&"$hub"; else printf 'TICK 0\n' >&"$hub"; fi
  read -r -t 20 -u "$hub" reply && [ "$reply" = OK ] || fail "hub $at lost its place"
done

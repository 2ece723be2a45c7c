#!/bin/bash
# Checks what the built server prints as it starts, and its exit codes. It gets the program's path
# in PROGRAM, and a free port in PORT.
set -u

fail() { echo "$1" >&2; exit 1; }

# The time limit ends a server that starts when it shouldn't.
expect_exit() {
  local expected=$1
  shift
  timeout 20 env "$@" "$PROGRAM" > /dev/null 2>&1
  local code=$?
  [ "$code" = "$expected" ] || fail "env $* exited with $code, and not $expected"
}

expect_exit 2 -u PORT
for port in "" http 65536 -1; do expect_exit 2 "PORT=$port"; done

set -m  # Without job control, a background process ignores SIGINT.
mkfifo output
for signal in TERM INT; do
  "$PROGRAM" > output &
  server=$!
  trap 'kill -KILL "$server" 2> /dev/null' EXIT
  exec 3< output
  read -r -t 20 line <&3
  [ "$line" = "listening on 127.0.0.1:$PORT" ] || fail "the server printed '$line'"

  expect_exit 1 "PORT=$PORT"  # The port is taken.
  kill -"$signal" "$server"
  wait "$server" || fail "SIG$signal ended the server with $?"
  trap - EXIT
  exec 3<&-
done

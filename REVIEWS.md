# Reviews

## 2027-01-06, at d10d454
**No bug found.** All of this was tried on the built server.

- **The rules.** The 36 given cases match. So did 804,000 generated lines over three connections, against a new model of SPEC.md. They reached renames that skip a label in use, the 15th conflict, lost tie-breaks, REMOVE while probing again, a full table, packets of exactly 1400 bytes, TTLs at and just under half, pointers, mixed case, echoes of the server's own packets, and damaged lines and packets.
- **The largest input.** Lines at and just over the limit, with and without CR, a 2 GB line, two million lines on one connection, and packets of nearly 9000 bytes against 64 devices with the longest ids. The slowest packet, a chain of 2200 pointers, took 7 ms. Memory was under 4 MB after each.
- **Connections.** Of 8000 clients that added one id together, one got it. Also tried: hubs that stall, half-close, hang up or reset, a full server, newcomers to a busy one, and SIGINT and a restart with hubs stalled.
- **Strangers.** HTTP, TLS and STUN ran no command, whether whole, in pieces or with a 20 MB URL.

### For the owner to decide
The first three follow SPEC.md as it stands, but could hurt a user.

1. **A removed pump can still be listed for 75 minutes, if it was renamed.** This is NOTES.md's open question.
   - Send `ADD a pump 10.0.0.5 80` and `TICK 250` three times, which announces its PTR for 4500 s.
   - Send `RECV 0000840000000001000000000161056c6f63616c00000180010000007800040a0000c8` twice, as when another host announces `a.local` and then defends it. The pump becomes `a-2`.
   - `REMOVE a` gets a plain `OK`. If it comes after three more `TICK 250`, it says goodbye to `a-2` alone. Either way, nothing withdraws the PTR to `a._tank._tcp.local`.

   NOTES.md's reason is that the rival has the same PTR. This rival has only the host name, like a laptop called `a`, so nothing replaces the pump's PTR, SRV or TXT. Until the SRV expires, it leads apps to the rival's address. Should the old label get a goodbye?
2. **The new goodbye can take another hub's working pump off apps' lists.**
   - On two servers that don't hear each other, add a pump `a`, at 10.0.0.5 and at 10.0.0.200, and run all five steps.
   - Hand the second's announcement to the first, whose pump starts probing again. Send it `REMOVE a`.
   - Its goodbye has a PTR with TTL 0 that's the same record as the second pump's. Handed that goodbye, the second server replies a plain `OK`, and sends nothing after a day's TICK either.

   So an app would drop the working pump until it browses again. The ticket asks for this goodbye, but it does the harm that NOTES.md avoids in case 1. Should a live device announce again when it hears a goodbye to its own PTR?
3. **Silent hubs can shut out a new one,** as NOTES.md says. With a limit of 256 open files, 160 hubs that had each sent one line filled the server, and the next was closed with no reply until one left. A hub that never read its replies blocked after writing 3 MB, while others were served.
4. **SPEC.md lets only a TLS hello in pieces be refused before it's closed, but STUN can be too.** A STUN header that pauses after the bytes `00 01 0a` gets `ERR unknown-command`. Those bytes are a finished line, and no command ran, so only the spec's wording is in question.

## 2027-01-07, at 293020d
**Two bugs, both only near the server's memory limit.** They take a small limit and a hundred or more connections, so a tank with one hub is unlikely to meet them. Neither appeared with the same clients and no limit set.

The last review covered the rules, so this one looked mostly at connections, on the built server. Apart from the two bugs, nothing here broke SPEC.md.

- **Memory.** Limits of 16 to 128 MB, with the server full of hubs that were within a line, within one that's too long, or not reading. The process and its devices always survived.
- **Long stalls.** Nine kinds of silent, stalled and half-closed hub got every reply after 10, 17 and 32 real minutes.
- **Load.** Up to 500 hubs sending queries without a break, SIGTERM during a flood, 20,000 connections that reset, 12 s under SIGSTOP, and a second copy on the same port.
- **First lines.** 40 odd ones, many of which resemble HTTP, TLS or STUN. HTTP request lines with unusual methods, cut at every byte, and URLs near the line limit and each power of two from 4 to 128 KB. A first line with STUN's four magic bytes at offset 4 is closed as STUN even if it starts with `TICK`, and HTTP after an empty first line counts as a later line, so its body runs.
- **Rules that meet.** Late echoes after REMOVE and ADD, a response heard twice, a label that's another device's id, a compressed NSEC, and 100,000 renames of the longest id.

### Bugs
Both begin the same way. Start the server with `STET_MEMORY=16M`, which stands in for a container's limit. Add 64 pumps, `p00` to `p63`, and make them live. BROWSE stands for this line:

    RECV 000000000001000000000000055f74616e6b045f746370056c6f63616c00000c8001

1. **While other hubs are stalled, a hub's REMOVE runs but its goodbye is lost.**
   - Connect 101 hubs. Each sends `TICK 0` and reads its `OK`.
   - 100 of them, 2 ms apart, each write 100 BROWSE lines and don't read yet.
   - Half a second later, the last hub writes `REMOVE p00` and five BROWSE lines together, and reads at once.

   **Right:** it gets the goodbye and five more replies, and the others get theirs when they read. SPEC.md gives each line exactly one reply, and says that a stalled connection doesn't hold up the others. The server may stop reading from a stalled hub, but nothing lets it close one.

   **Seen:** in 6 of 10 runs, the last hub was reset with no reply, yet `STATUS p00` gave `ERR not-found`. So the goodbye can't be had again, and apps can list the pump for 75 minutes. In every run, 8 to 15 of the stalled hubs were also cut off without all their replies. With `STET_MEMORY=64M` and 400 stalled hubs, the goodbye was lost in 2 of 10 runs. Runs like these log `task stopped: Memory`.
2. **Newcomers displace a hub that has finished a line, if it's in the middle of a long one.**
   - Connect 100 hubs. Each sends `TICK 0` and reads its `OK`.
   - Pad BROWSE with `0` to 18005 bytes. Each hub writes the first 18000 and pauses.
   - After 2 s, 27 new clients connect and write the same 18000 bytes. After 2 s more, everyone finishes the line.

   **Right:** all 100 hubs get their replies. SPEC.md says that "with no room left, a newcomer never displaces a hub that has finished a line", and NOTES.md's rule 7 that a hub's next line takes effect however long it's quiet.

   **Seen:** in 2 of 5 runs, two of the hubs were closed during the pause, and all 27 newcomers were served. Without the newcomers, none was closed. With 127 such hubs and no newcomers, 4 to 7 were closed in every run, and the log said `memory is short, so sessions whose requests have stopped arriving are failing with :full`.

### For the owner to decide
The last review's four points still stand. These follow SPEC.md, but could hurt a user.

1. **A pump can be renamed by its own old announcement.** Make `a` live at 10.0.0.5, then send `REMOVE a` and `ADD a pump 10.0.0.6 80`, as a hub would when the address changes. Hand in the earlier announcement, as a late echo. The pump becomes `a-2` though there's no rival, so an app that saved `a.local` loses it. Should the hub be told to drop its own packets?
2. **A plain DNS client's query id isn't echoed.** A question for `a.local` with id 0x1234 is answered with id 0 and no question section. A client that matches replies by id, as in RFC 6762's one-shot queries, would discard it. R16 leaves those out.
3. **A new hub can wait 19 s for its first reply** when it connects just after 100 others that send BROWSE without a break. A hub that's already being served is answered at once. This looks like the server library's way of holding off callers.

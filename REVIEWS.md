# Reviews

## 2027-01-06, at d10d454
**No bug found.** All of this was tried on the built server.

- **The rules.** The 36 given cases match. So did 804,000 generated lines over three connections, against a new model of SPEC.md. They reached renames that skip a label in use, the 15th conflict, lost tie-breaks, REMOVE while probing again, a full table, packets of exactly 1400 bytes, TTLs at and just under half, pointers, mixed case, echoes of the server's own packets, and damaged lines and packets.
- **The largest input.** Lines at and just over the limit, with and without CR, a 2 GB line, two million lines on one connection, and packets of nearly 9000 bytes against 64 devices with the longest ids. The slowest packet, a chain of 2200 pointers, took 7 ms. Memory was under 4 MB after each.
- **Connections.** Of 8000 clients that added one id together, one got it. Also tried: hubs that stall, half-close, hang up or reset, a full server, newcomers to a busy one, and SIGINT and a restart with hubs stalled.
- **Strangers.** HTTP, TLS and STUN ran no command, whether whole, in pieces or with a 20 MB URL.

### For the owner to decide
The first three follow SPEC.md as it stands, but could hurt a user.

1. **A removed pump can still be listed for 75 minutes, if it was renamed.** This is NOTES.md's open question.
   - Send `ADD a pump 10.0.0.5 80` and `TICK 250` three times, which announces its PTR for 4500 s.
   - Send `RECV 0000840000000001000000000161056c6f63616c00000180010000007800040a0000c8` twice, as when another host announces `a.local` and then defends it. The pump becomes `a-2`.
   - `REMOVE a` gets a plain `OK`. If it comes after three more `TICK 250`, it says goodbye to `a-2` alone. Either way, nothing withdraws the PTR to `a._tank._tcp.local`.

   NOTES.md's reason is that the rival has the same PTR. This rival has only the host name, like a laptop called `a`, so nothing replaces the pump's PTR, SRV or TXT. Until the SRV expires, it leads apps to the rival's address. Should the old label get a goodbye?
2. **The new goodbye can take another hub's working pump off apps' lists.**
   - On two servers that don't hear each other, add a pump `a`, at 10.0.0.5 and at 10.0.0.200, and run all five steps.
   - Hand the second's announcement to the first, whose pump starts probing again. Send it `REMOVE a`.
   - Its goodbye has a PTR with TTL 0 that's the same record as the second pump's. Handed that goodbye, the second server replies a plain `OK`, and sends nothing after a day's TICK either.

   So an app would drop the working pump until it browses again. The ticket asks for this goodbye, but it does the harm that NOTES.md avoids in case 1. Should a live device announce again when it hears a goodbye to its own PTR?
3. **Silent hubs can shut out a new one,** as NOTES.md says. With a limit of 256 open files, 160 hubs that had each sent one line filled the server, and the next was closed with no reply until one left. A hub that never read its replies blocked after writing 3 MB, while others were served.
4. **SPEC.md lets only a TLS hello in pieces be refused before it's closed, but STUN can be too.** A STUN header that pauses after the bytes `00 01 0a` gets `ERR unknown-command`. Those bytes are a finished line, and no command ran, so only the spec's wording is in question.

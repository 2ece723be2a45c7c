# Tank device discovery responder

A multicast DNS responder that lets apps find an aquarium's probes and pumps by name. The hub connects over TCP, registers devices, hands in the packets that it hears and reports passing time. Each reply has the packets that the hub should transmit. One browse tells an app all that it needs to connect, and a question for a record that a device lacks, such as an IPv6 address, gets a negative answer. SPEC.md gives the protocol, and NOTES.md the choices that it left open.

## Running it

    stet build
    PORT=5300 tmp/main

Then, from bash in another terminal:

    exec 3<>/dev/tcp/127.0.0.1/5300
    printf 'ADD a probe 10.0.0.5 80\nTICK 100\nSTATUS a\n' >&3
    head -n 3 <&3

That prints `OK M:` with the first probe in hex, then `OK`, and then `OK a probing 150`.

## Limits
- **A hub should drop its own packets,** and not hand them in. A late echo can look like a rival: after REMOVE and ADD at a new address, the old announcement gets the device renamed.
- **One-shot queries don't get their id back.** Every packet has id 0, so a plain DNS client that matches replies by id discards them.
- **Silent hubs can fill the server.** A hub that has finished a line keeps its place until it disconnects, and once there's no room, newcomers are closed with no reply.

## What's proved
These rules are proved of the code that acts on a command or a packet. It's only tested that the server reads each line and packet correctly, runs the right command exactly once, and sends back its result.

Numbers such as R10 and P3 refer to SPEC.md. A device *restarts* when it goes back to its first probe.

- **Labels (P3).** There are never more than 64 devices, and no two share an id or a label. A renamed device takes the first free label `id-n` whose number is higher than any it has had. ADD is refused exactly for a duplicate or a full table, and REMOVE for an unknown id.
- **Probing.** A device is live only if it has sent three probes under its present label since it last restarted, and waited 250 ms after each. Only then does it answer. ADD and TICK send exactly the probes and announcements that are due, in order of addition (R2, R3).
- **Goodbyes (R15, R20).** REMOVE sends one goodbye if the device has been announced under its present label, whether it's live or probing again, and otherwise sends nothing. A rename sends one goodbye, with just the PTR, exactly if the old label was announced. No other reply has one. A device says goodbye only to a label for which it has, at some time, sent three probes and waited 250 ms after each.
- **Tie-break (P1).** Two lists of records tie exactly when they're equal once sorted, and ours loses exactly when it's the earlier. When two probing devices with one label and different records read each other's probes, exactly one restarts, due in a second. With the same records, neither does.
- **Answers (P2).** A query is answered with exactly the live devices' records that it asks for, apart from those that the app knows with at least half their TTL, and those that would be multicast again too soon. Each goes by unicast or multicast as R10 says.
- **Negative answers (R17).** A question selects an NSEC exactly as R8 says. That NSEC denies the type that was asked for, and lists the type of each of R1's records at its name.
- **Additional records (R18).** A reply has exactly those that R18 gives. The packet with a device's PTR also has its SRV, TXT and A, apart from any that the app knows or that are elsewhere in the reply. Only a multicast packet may also lack one that was just multicast.
- **No repeats.** No reply to a query has a record twice, in any section or by either route. No query gets a device to multicast a record again within 250 ms, even as an additional record. That wait carries over a restart, but not a rename.
- **Conflicts.** A response restarts exactly the devices that it conflicts with (R13), and renames those that were probing, with R14's wait. A device's own records, including its NSECs, never conflict with it.
- **Other hosts' goodbyes (R19).** When a response withdraws a live device's PTR and doesn't conflict with it, the device's announcement is due in 250 ms, or sooner if it already was. Nothing gets a device announced twice within 250 ms.
- **Packets (P5).** Every packet sent is well formed and at most 1400 bytes, and has the bytes that R1, R4, R15 and R17 give. Records keep their order, one device's records for one route share a packet, and a response is closed only when the next device's wouldn't fit (R11).
- **Refusals and time.** A refused command commits no change. Only a TICK moves the devices' clock, and no other command shortens a wait, except by a restart or under R19. It's only tested that a line which is too long never runs.
- **No crash (P4).** Parsing a line or a packet never panics, and neither does acting on it, unless a device's count of conflicts or its rename number overflows, near 2^63. Parsing always ends, and so does acting on a packet. The code that takes lines from a connection and writes replies to it is only tested.

The claims on probes and multicasts read a history that only proofs have (src/history.stet). They speak of the packets in each reply, and can't tell whether the hub transmits them. No proof covers running out of memory.

## What's only tested
- **Reading commands.** A plain reader in src/model_lines.tests agrees on every one-byte edit of some valid lines, on up to five good, bad or empty fields, and on arbitrary bytes.
- **Reading other hosts' packets,** with their pointers, classes and flags, and refusing malformed ones (R5, R6). There are examples, and a plain reader refuses the same damaged and arbitrary bytes.
- **Joining the parts.** That each line runs once, calls its own rule and replies with what that returns, and all that STATUS says. Generated sessions, with damaged packets and damaged lines among them, get the same replies as a plain model in src/model.tests (P6). They check P4 and P5 again too.
- Two hubs that add one id both end up live, under different labels. When two hubs with one live label meet, an app ends up listing just their live devices (src/talk.tests).
- test/startup.sh checks the server's first line, its exit codes and both signals.
- src/main.tests covers the spec's examples, line endings, lines that are too long and clients that act at once. test/run.stet runs the built server with 64 devices, 9000-byte packets and 500 clients.
- Real time closes no connection and moves no device. In src/main.tests, hubs pause for up to a simulated decade before a line, within one or without reading. They still get every reply, other clients are served, and SIGTERM stops the server.
- When a hub disconnects without reading, each finished line that reached the server runs once, and an unfinished one doesn't (test/hang_up.stet).
- With no open files left, a newcomer displaces no hub that has finished a line (test/no_room.sh). A TLS hello or a STUN request that arrives a byte at a time runs no command (src/main.tests).
- With 16 MB, a full server gives every reply to every hub that it has admitted, while they stall on the costliest lines and newcomers arrive. A refused newcomer's line doesn't run (test/crowds.stet).
- While 100 clients send cheap or costly lines without a break, new and connected hubs are answered within two seconds (test/floods.stet).
- A hub that has finished sending keeps its connection until it has its replies (test/half_closed.stet). slow/stalls.stet stalls hubs on the built server for seven real minutes, so the gate leaves it out. Run it by `PROGRAM=$PWD/tmp/main PORT=5300 stet run slow/stalls.stet`.

Outside the code that's proved not to crash, overflow and indexes are checked at run time. A failed check in a command would close that one connection. A change that it interrupts is dropped.

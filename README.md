# Tank device discovery responder

This program lets apps find an aquarium's probes and pumps by name, using multicast DNS. It makes every decision of that protocol, but it sends and hears no packets itself. The aquarium's hub connects to it over TCP, registers devices, hands in the packets that it hears and reports passing time. Each reply has the packets that the hub should transmit.

SPEC.md gives the commands and the rules, and NOTES.md the rules that must always hold and the choices that the spec left open.

## Running it
Build the server and start it:

    stet build
    PORT=5300 tmp/main

Then play the hub, from bash in another terminal. The function `hub` sends one line, and prints the start of its reply.

    exec 3<>/dev/tcp/127.0.0.1/5300
    hub() { echo "$1" >&3; read -r reply <&3; echo "${reply:0:29}"; }
    hub 'ADD a pump 10.0.0.5 80'
    hub 'TICK 250'
    hub 'TICK 250'
    hub 'TICK 250'
    hub 'STATUS a'
    hub 'RECV 000000000001000000000000055f74616e6b045f746370056c6f63616c00000c8001'
    hub 'REMOVE a'

That prints these lines, in which each packet is cut off after its header:

    OK M:000000000002000000030000
    OK M:000000000002000000030000
    OK M:000000000002000000030000
    OK M:000084000000000400000000
    OK a live 1000
    OK U:000084000000000100000004
    OK M:000084000000000400000000

A reply may have several packets, or none. The hub turns each from hex into bytes, and transmits them in order. It multicasts an `M:` packet to 224.0.0.251, port 5353, and sends a `U:` packet only to the sender of the packet that it has just handed in.

1. The first three replies are probes, which ask whether another host has the name `a`. The hub multicasts each, and sends a TICK when 250 ms have passed.
2. Nobody has objected, so the fourth reply announces the pump. The hub multicasts it, and apps list the pump.
3. STATUS has nothing to transmit. It says that the pump is live, and that its second announcement is due after 1000 ms of TICKs.
4. The RECV hands in an app's browse for `_tank._tcp.local`, which asks for a reply by unicast. The hub sends the answer to that app, which learns the pump's name, kind, address and port from it.
5. REMOVE returns a goodbye. The hub multicasts it, and apps drop the pump.

## Limits
- **A hub should drop its own packets,** and not hand them in. A late echo can look like a rival: after REMOVE and ADD at a new address, the old announcement gets the device renamed.
- **One-shot queries don't get their id back.** Every packet has id 0, so a plain DNS client that matches replies by id discards them.
- **Silent hubs can fill the server.** A hub that has finished a line keeps its place until it disconnects, and once there's no room, newcomers are closed with no reply.

## What's proved
`stet prove` proves these rules of the code that acts on a command or a packet, once it has been read. Numbers such as R10 refer to SPEC.md.

- **Labels.** There are at most 64 devices, and no two share an id or a label. A renamed device takes the first free label `id-n` whose number is higher than any it has had.
- **Probing.** A device is announced or answers only after it has sent three probes under its present label, and waited 250 ms after each. ADD and TICK send exactly the probes and announcements that are due (R2, R3).
- **Rivals.** When two devices probe for one label with different records and read each other's probes, exactly one backs off (R12). A response restarts or renames exactly the devices that it conflicts with (R13, R14).
- **Answers.** A query gets exactly the answers, negative answers and additional records that R8 to R11, R17 and R18 give. No reply to one has a record twice, and a negative answer never denies a type of R1 record that the device has at that name.
- **Goodbyes.** Removing or renaming a device sends one goodbye if its label was announced, and otherwise none (R15, R20). If another host withdraws a live device's PTR, and doesn't conflict with it, its announcement is due within 250 ms (R19).
- **Floods.** No query gets a record multicast again within 250 ms, unless its device has been renamed or added anew since. Nothing gets a device announced twice within 250 ms.
- **Packets.** Every packet in a reply is well formed and at most 1400 bytes.
- **Safety.** A refused command changes nothing, and only TICK moves the devices' clock. Neither parsing a line or a packet nor acting on it can panic, unless a device's count of conflicts or its rename number overflows, near 2^63.

No proof covers running out of memory, or can tell whether the hub transmits what it's given. In the rest of the code, overflow and indexes are checked at run time. A failed check in a command would close that one connection, and drop any change that it interrupted.

## What's only tested
`stet test --scripts` runs these tests.

- **Reading and replying.** It's only tested that the server reads each line and each packet correctly, refuses those that are malformed or too long, runs the right command once, and sends back its result, including all that STATUS says. Generated sessions, with damaged lines and packets among them, get the same replies as a separate, plain model of the spec.
- **Two hubs on one network.** When both use one id, their devices end up live under different labels, and an app ends up listing just the live ones.
- **Connections.** Hubs that are silent, stall or shut down their sending side still get every reply, and hold up nobody. The finished lines of one that disconnects still run. A connection that begins as HTTP, TLS or STUN runs no command.
- **Load.** The built server handles 64 devices, 9000-byte packets and 500 clients. While 100 clients flood it, other hubs are answered within two seconds. When it's full, with 16 MB of memory or 256 open files, the hubs that have finished a line keep their places.
- **Starting and stopping.** The server prints its first line, exits with the right codes, and stops on SIGTERM or SIGINT.

One more test stalls hubs for seven real minutes, so that command leaves it out. After `stet build`, run it by `PROGRAM=$PWD/tmp/main PORT=5300 stet run slow/stalls.stet`.

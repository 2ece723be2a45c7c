# Tank device discovery responder

A multicast DNS responder that lets apps find an aquarium's probes and pumps by name. The hub connects over TCP, registers devices, hands in the packets that it hears and reports passing time. Each reply has the packets that the hub should transmit. SPEC.md gives the protocol, and NOTES.md the choices that it left open.

## Running it

    stet build
    PORT=5300 tmp/main

Then, from bash in another terminal:

    exec 3<>/dev/tcp/127.0.0.1/5300
    printf 'ADD a probe 10.0.0.5 80\nTICK 100\nSTATUS a\n' >&3
    head -n 3 <&3

That prints `OK M:` with the first probe in hex, then `OK`, and then `OK a probing 150`.

## What's proved
- There are never more than 64 devices, and no two share an id or a label.
- **Tie-break (P1).** Two lists of records tie exactly when they're equal once sorted, and ours loses exactly when it's the earlier. One side loses exactly when the other wins. Choosing the records to compare, and backing off afterward, are only tested.
- **Suppression (P2).** Of the selected records, exactly those that the asker doesn't know with at least half their TTL remain, in their order. That includes R7's test for the same record, on expanded names. Selecting the records, and sending them, are only tested.
- **Renaming (P3).** The search for a number ends, and finds the least greater one whose label isn't in use. That a device passes it the last number it had is only tested.
- A device that's probing adds no answer to a reply. When a device goes live is only tested.

## What's only tested
- Reading commands and packets, the bytes that are sent, the timing of steps, the limit on multicasts and what counts as a conflict have example tests, including the spec's.
- Generated sessions, with damaged packets among them, get the same replies as a plain model in src/model.tests (P6). In those sessions a refused command changes nothing (P4), and every packet sent is well formed and at most 1400 bytes (P5).
- src/main.tests covers line endings, long lines and clients that act at once. test/run.stet runs the built server with 64 devices, 9000-byte packets and 500 clients.
- Real time closes no connection and moves no device. In src/main.tests, hubs pause for up to a simulated decade before a line, within one or without reading. They still get every reply, other clients are served, and SIGTERM stops the server.
- A hub that has finished sending keeps its connection until it has its replies (test/half_closed.stet). slow/stalls.stet stalls hubs on the built server for seven real minutes, so the gate leaves it out. Run it by `PROGRAM=$PWD/tmp/main PORT=5300 stet run slow/stalls.stet`.

Overflow and indexes that aren't proved safe are checked at run time. A failed check in a command would close that one connection, and leave the devices as they were.

# Notes

## Rules that must always hold
1. No two of my devices ever go by the same label, and a renamed one takes the first free number.
2. A device never answers for a name, or says goodbye to it, until it has probed for that name three times.
3. When my device and a rival probe for one name with different records, exactly one of them backs off.
4. An app that asks gets every record that it doesn't already know, unless that record was just multicast.
5. The packet that lists a device to a browsing app also has its port, kind and address, apart from records that the app knows, that were just multicast, or that are elsewhere in that reply.
6. A negative answer never denies the type of an R1 record that the device has at that name.
7. No reply to a query has a record twice, and no flood of queries gets any record multicast again within 250 ms.
8. Each announced label gets exactly one goodbye, when its device loses it or is removed, even while it's probing again. A label that was never announced gets none.
9. When another host withdraws a live device's PTR, the device is announced again, but no flood of withdrawals gets it announced more often than every 250 ms.
10. Every packet that I'm handed to transmit is well formed and at most 1400 bytes.
11. Nothing heard on the network can crash the responder, and a refused command changes nothing.
12. Only TICK moves the devices' clock.
13. However long my hub stays quiet, its next line on the same connection takes effect and gets its one reply. Once it has finished a line, that holds whatever other hubs do.

## Other rules
- REMOVE or STATUS with an id of the wrong form gets `ERR bad-argument`, not `ERR not-found`.
- A line that's too long gets its `ERR too-long` only once its LF arrives.
- A hub that shuts down its sending side still gets the replies to all its finished lines, however slowly it reads.
- If a hub disconnects without reading its replies, each finished line that reached the server still runs. The hub's own system may drop lines that it hadn't sent yet, so only a reply shows that a line ran.
- The server admits one connection for each 768 KB of its memory limit, so 21 with 16 MB, and no more than its open files allow. When it's full, a new client may take the place of one that hasn't finished its first line.
- The server prints `listening on 127.0.0.1:PORT` when it's ready, and stops on SIGTERM or SIGINT, after about 2 s if a hub is within a line or has replies to read. It exits with 2 if PORT is missing or invalid, and with 1 if it can't listen.

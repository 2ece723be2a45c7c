# Tank device discovery responder

A multicast DNS responder for an aquarium hub. SPEC.md gives the protocol.

    stet build
    PORT=5300 tmp/main

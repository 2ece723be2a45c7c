// Scenes that check every byte of the server's packets, from the spec's examples and the owner's
// cases.
import server/scenarios
import ./hex_packets { Device, Record, labels, name, pointer, query, question, response, service }
import ./stage { a, b, send, with_server }

const pump_a = Device { ..a, kind: "pump" }
const browse = question(service, :ptr, wants_unicast: true)

// With this in its authority section, a query is another host's probe.
const strangers_address = Record {
  name: name("x.local"),
  record_type: :a,
  ttl: 120,
  data: "0a000009",
}

fn receive(packet: Str) -> Text { send("hub", "RECV {packet}\n") }

// Hands in a response in which a rival has the device's host name.
fn conflict_with(device: Device) -> Text { receive(response([device.rival().address_record()])) }

// Hands in another host's probe for its host name.
fn probe_from(other: Device) -> Text {
  asked = question(other.host(), :any_type, wants_unicast: true)
  receive(query([asked], authority: [other.address_record()]))
}

test "the spec's examples" with scenarios {
  with_server(() => {
    expect send("hub", "ADD a probe 10.0.0.5 80\n") == "OK M:{a.probe()}\n"
    expect send("hub", "TICK 250\n") == "OK M:{a.probe()}\n"
    expect send("hub", "TICK 5000\n") == "OK M:{a.probe()}\n"
    expect send("hub", "TICK 250\n") == "OK M:{a.announcement()}\n"
    expect receive(query([question(a.host(), :a)])) == "OK\n"

    by_unicast = question(a.host(), :a, wants_unicast: true)
    expect receive(query([by_unicast]))
      == "OK U:{response([a.address_record()], [a.host_nsec()])}\n"
    known = Record { ..a.address_record(), name: pointer(12), ttl: 60 }
    expect receive(query([by_unicast], [known])) == "OK\n"

    // This name is a pointer to itself.
    expect receive(query([question(pointer(12), :a)])) == "ERR bad-packet\n"
    expect send("hub", "REMOVE a\n") == "OK M:{a.removal_goodbye()}\n"

    expect send("hub", "ADD b pump 10.0.0.6 80\n") == "OK M:{b.probe()}\n"
    asked = question(b.host(), :any_type, wants_unicast: true)
    claimed = Record { ..b.rival().address_record(), name: pointer(12) }
    expect receive(query([asked], authority: [claimed])) == "OK\n"
    expect send("other", "STATUS b\n") == "OK b probing 1000\n"
    expect conflict_with(b) == "OK M:{b.renamed("b-2").probe()}\n"
  })
}

test "a record of another class doesn't shorten R10's gap, but its data can be malformed"
    with scenarios {
  with_server(() => {
    _ = send("hub", "ADD b pump 10.0.0.6 80\n")
    expect send("hub", "TICK 250\n") == "OK M:{b.probe()}\n"
    expect send("other", "TICK 250\n") == "OK M:{b.probe()}\n"
    expect send("hub", "TICK 250\n") == "OK M:{b.announcement()}\n"
    expect send("hub", "TICK 250\n") == "OK\n"

    asked = question(b.host(), :a)
    expect receive(query([asked], authority: [Record { ..strangers_address, class: 3 }])) == "OK\n"
    expect receive(query([asked], authority: [strangers_address]))
      == "OK M:{response([b.address_record()], [b.host_nsec()])}\n"

    // This PTR's data has a byte after its name.
    bad_ptr = Record { name: name("x.local"), record_type: :ptr, class: 3, ttl: 120, data: "0000" }
    expect receive(response([bad_ptr])) == "ERR bad-packet\n"
    expect send("other", "POST / HTTP/1.1\n") == "ERR unknown-command\n"
  })
}

test "an app gets everything in one reply, including what a device lacks" with scenarios {
  with_server(() => {
    _ = send("hub", "ADD b pump 10.0.0.6 80\n")
    _ = send("hub", "TICK 250\n".repeat(4))

    // The answer to a probe for the address multicasts the host's NSEC too.
    expect receive(query([question(b.host(), :a)], authority: [strangers_address]))
      == "OK M:{response([b.address_record()], [b.host_nsec()])}\n"

    details = [b.srv(), b.txt(), b.address_record(), b.host_nsec()]
    expect receive(query([browse])) == "OK U:{response([b.ptr()], details)}\n"

    ipv6 = question(b.host(), :aaaa)
    expect receive(query([ipv6])) == "OK\n"
    expect send("hub", "TICK 1000\n") == "OK M:{b.announcement()}\n"

    // The pointers lead to the first question's "local", and to the second's whole name.
    instance_address = question(labels("b._tank._tcp") + pointer(14), :a, wants_unicast: true)
    instance_srv = question(pointer(25), :srv, wants_unicast: true)
    expect receive(query([ipv6, instance_address, instance_srv]))
      == "OK M:{response([b.host_nsec()])}"
        + " U:{response([b.srv(), b.instance_nsec()], [b.address_record()])}\n"

    // The SRV and the TXT have half their TTLs, and the A has a second less. The pointers lead to
    // the service's name and its "local", and then to the SRV's name and its target.
    known = [
      Record {
        ..b.srv(),
        name: labels("b") + pointer(12),
        ttl: 60,
        data: b.srv_numbers() + labels("b") + pointer(23),
      },
      Record { ..b.txt(), name: pointer(34), ttl: 2250 },
      Record { ..b.address_record(), name: pointer(54), ttl: 59 },
    ]
    expect receive(query([browse], known))
      == "OK U:{response([b.ptr()], [b.address_record(), b.host_nsec()])}\n"

    // Once it's probing again, only another host's NSEC conflicts with it. This one lists AAAA too.
    rival_nsec = Record { ..b.host_nsec(), data: b.host() + "000440000008" }
    expect conflict_with(b) == "OK M:{b.probe()}\n"
    expect receive(response([b.host_nsec()])) == "OK\n"
    expect receive(response([rival_nsec]))
      == "OK M:{b.rename_goodbye()} M:{b.renamed("b-2").probe()}\n"
  })
}

test "a live pump is announced again after another hub withdraws its PTR" with scenarios {
  with_server(() => {
    _ = send("hub", "ADD a pump 10.0.0.5 80\n" + "TICK 250\n".repeat(2))
    expect send("hub", "TICK 250\n") == "OK M:{pump_a.announcement()}\n"
    expect receive(response([pump_a.ptr().with_ttl(0)])) == "OK\n"
    expect send("hub", "TICK 250\n") == "OK M:{pump_a.announcement()}\n"

    // Step 5 has run. This time the PTR is an additional record, with capitals and a pointer.
    ptr = Record { ..pump_a.ptr(), name: name("_TANK._tcp.local"), data: labels("A") + pointer(12) }
    expect receive(response([], [ptr.with_ttl(0)])) == "OK\n"
    expect send("hub", "STATUS a\n") == "OK a live 250\n"
  })
}

test "a pump that's renamed says goodbye to the PTR of its announced label" with scenarios {
  with_server(() => {
    _ = send("hub", "ADD a pump 10.0.0.5 80\n" + "TICK 250\n".repeat(3))
    _ = conflict_with(pump_a)
    expect conflict_with(pump_a).starts_with("OK M:{pump_a.rename_goodbye()} M:")
    expect send("hub", "STATUS a\nREMOVE a\n") == "OK a-2 probing 250\nOK\n"
  })
}

test "a device that's removed while it probes again says goodbye" with scenarios {
  with_server(() => {
    _ = send("hub", "ADD b pump 10.0.0.6 80\n" + "TICK 250\n".repeat(3))
    expect conflict_with(b) == "OK M:{b.probe()}\n"
    expect probe_from(b.rival()) == "OK\n"
    expect send("hub", "REMOVE b\n") == "OK M:{b.removal_goodbye()}\n"
    expect send("hub", "ADD b pump 10.0.0.6 80\n") == "OK M:{b.probe()}\n"
    expect send("hub", "REMOVE b\n") == "OK\n"
  })
}

test "every packet of a renamed device has its present label, and its id still removes it"
    with scenarios {
  with_server(() => {
    _ = send("hub", "ADD b pump 10.0.0.6 80\n")
    _ = conflict_with(b)
    b_2 = b.renamed("b-2")
    for packet in [b_2.probe(), b_2.probe(), b_2.announcement()] {
      expect send("hub", "TICK 250\n") == "OK M:{packet}\n"
    }

    details = [b_2.srv(), b_2.txt(), b_2.address_record(), b_2.host_nsec()]
    expect receive(query([browse, question(b_2.instance(), :a, wants_unicast: true)]))
      == "OK U:{response([b_2.ptr(), b_2.instance_nsec()], details)}\n"

    b_3 = b.renamed("b-3")
    expect conflict_with(b_2) == "OK M:{b_2.probe()}\n"
    expect conflict_with(b_2) == "OK M:{b_2.rename_goodbye()} M:{b_3.probe()}\n"
    for packet in [b_3.probe(), b_3.probe(), b_3.announcement()] {
      expect send("hub", "TICK 250\n") == "OK M:{packet}\n"
    }

    expect conflict_with(b_3) == "OK M:{b_3.probe()}\n"
    expect probe_from(b_3.rival()) == "OK\n"
    expect send("hub", "REMOVE b\n") == "OK M:{b_3.removal_goodbye()}\n"
    expect send("hub", "ADD b pump 10.0.0.6 80\n") == "OK M:{b.probe()}\n"
  })
}

test "a pump that's withdrawn and then renamed skips another device's label" with scenarios {
  with_server(() => {
    _ = send("hub", "ADD a pump 10.0.0.5 80\n" + "TICK 250\n".repeat(3))
    withdrawal = pump_a.ptr().with_ttl(0)
    _ = receive(response([withdrawal]))

    a_2 = Device { label: "a-2", kind: "probe", address: [10, 0, 0, 7], port: 8080 }
    expect send("hub", "ADD a-2 probe 10.0.0.7 8080\r\n") == "OK M:{a_2.probe()}\n"
    expect send("hub", "TICK 250\n") == "OK M:{pump_a.announcement()} M:{a_2.probe()}\n"

    // The conflict outranks the withdrawal in the same packet.
    expect receive(response([withdrawal, pump_a.rival().address_record()]))
      == "OK M:{pump_a.probe()}\n"
    expect conflict_with(pump_a)
      == "OK M:{pump_a.rename_goodbye()} M:{pump_a.renamed("a-3").probe()}\n"
    expect send("hub", "ADD a-3 pump 10.0.0.8 80\n") == "ERR duplicate\n"

    // This rival's address is the earlier, so it loses.
    expect probe_from(Device { ..a_2, address: [10, 0, 0, 1] }) == "OK\n"
    expect send("hub", "STATUS a-2\n") == "OK a-2 probing 250\n"
    expect send("hub", "REMOVE a-3\n") == "ERR not-found\n"
  })
}

// Scenes that check every byte of the server's packets, from the spec's examples and the owner's
// cases.
import server/scenarios
import ./hex_packets {
  Device, Record, labels, name, pointer, port_80, query, question, response, service,
}
import ./stage { a, b, send, with_server }

const pump_a = Device { ..a, kind: "pump" }
const browse = question(service, :ptr, wants_unicast: true)

// With this in its authority section, a query is another host's probe.
const strangers_address = Record {
  name: name("x.local"),
  record_type: :a,
  ttl: 120,
  data: "0a000009",
}

fn receive(packet: Str) -> Text { send("hub", "RECV {packet}\n") }

// Hands in a response in which a rival has the device's host name.
fn conflict_with(device: Device) -> Text { receive(response([device.rival().address_record()])) }

test "the spec's examples" with scenarios {
  with_server(() => {
    expect send("hub", "ADD a probe 10.0.0.5 80\n") == "OK M:{a.probe()}\n"
    expect send("hub", "TICK 250\n") == "OK M:{a.probe()}\n"
    expect send("hub", "TICK 5000\n") == "OK M:{a.probe()}\n"
    expect send("hub", "TICK 250\n") == "OK M:{a.announcement()}\n"
    expect receive(query([question(a.host(), :a)])) == "OK\n"

    by_unicast = question(a.host(), :a, wants_unicast: true)
    expect receive(query([by_unicast]))
      == "OK U:{response([a.address_record()], [a.host_nsec()])}\n"
    known = Record { ..a.address_record(), name: pointer(12), ttl: 60 }
    expect receive(query([by_unicast], [known])) == "OK\n"

    // This name is a pointer to itself.
    expect receive(query([question(pointer(12), :a)])) == "ERR bad-packet\n"
    expect send("hub", "REMOVE a\n") == "OK M:{a.removal_goodbye()}\n"

    expect send("hub", "ADD b pump 10.0.0.6 80\n") == "OK M:{b.probe()}\n"
    asked = question(b.host(), :any_type, wants_unicast: true)
    claimed = Record { ..b.rival().address_record(), name: pointer(12) }
    expect receive(query([asked], authority: [claimed])) == "OK\n"
    expect send("other", "STATUS b\n") == "OK b probing 1000\n"
    expect conflict_with(b) == "OK M:{b.renamed("b-2").probe()}\n"
  })
}

test "a record of another class doesn't shorten R10's gap, but its data can be malformed"
    with scenarios {
  with_server(() => {
    _ = send("hub", "ADD b pump 10.0.0.6 80\n")
    _ = conflict_with(b)
    b_2 = b.renamed("b-2")
    expect send("hub", "TICK 250\n") == "OK M:{b_2.probe()}\n"
    expect send("other", "TICK 250\n") == "OK M:{b_2.probe()}\n"
    expect send("hub", "TICK 250\n") == "OK M:{b_2.announcement()}\n"
    expect send("hub", "TICK 250\n") == "OK\n"

    asked = question(b_2.host(), :a)
    expect receive(query([asked], authority: [Record { ..strangers_address, class: 3 }])) == "OK\n"
    expect receive(query([asked], authority: [strangers_address]))
      == "OK M:{response([b_2.address_record()], [b_2.host_nsec()])}\n"

    // This PTR's data has a byte after its name.
    bad_ptr = Record { name: name("x.local"), record_type: :ptr, class: 3, ttl: 120, data: "0000" }
    expect receive(response([bad_ptr])) == "ERR bad-packet\n"
    expect send("other", "POST / HTTP/1.1\n") == "ERR unknown-command\n"
  })
}

test "an app gets everything in one reply, including what a device lacks" with scenarios {
  with_server(() => {
    _ = send("hub", "ADD b pump 10.0.0.6 80\n")
    _ = conflict_with(b)
    b_2 = b.renamed("b-2")
    _ = send("hub", "TICK 250\n".repeat(4))

    // The answer to a probe for the address multicasts the host's NSEC too.
    expect receive(query([question(b_2.host(), :a)], authority: [strangers_address]))
      == "OK M:{response([b_2.address_record()], [b_2.host_nsec()])}\n"

    details = [b_2.srv(), b_2.txt(), b_2.address_record(), b_2.host_nsec()]
    expect receive(query([browse])) == "OK U:{response([b_2.ptr()], details)}\n"

    ipv6 = question(b_2.host(), :aaaa)
    expect receive(query([ipv6])) == "OK\n"
    expect send("hub", "TICK 1000\n") == "OK M:{b_2.announcement()}\n"

    // The pointers lead to the first question's "local", and to the second's whole name.
    instance_address = question(labels("b-2._tank._tcp") + pointer(16), :a, wants_unicast: true)
    instance_srv = question(pointer(27), :srv, wants_unicast: true)
    expect receive(query([ipv6, instance_address, instance_srv]))
      == "OK M:{response([b_2.host_nsec()])}"
        + " U:{response([b_2.srv(), b_2.instance_nsec()], [b_2.address_record()])}\n"

    // The SRV and the TXT have half their TTLs, and the A has a second less. The pointers lead to
    // the service's name and its "local", and then to the SRV's name and its target.
    known = [
      Record {
        ..b_2.srv(),
        name: labels("b-2") + pointer(12),
        ttl: 60,
        data: port_80 + labels("b-2") + pointer(23),
      },
      Record { ..b_2.txt(), name: pointer(34), ttl: 2250 },
      Record { ..b_2.address_record(), name: pointer(56), ttl: 59 },
    ]
    expect receive(query([browse], known))
      == "OK U:{response([b_2.ptr()], [b_2.address_record(), b_2.host_nsec()])}\n"

    // Once it's probing again, only another host's NSEC conflicts with it. This one lists AAAA too.
    rival_nsec = Record { ..b_2.host_nsec(), data: b_2.host() + "000440000008" }
    expect conflict_with(b_2) == "OK M:{b_2.probe()}\n"
    expect receive(response([b_2.host_nsec()])) == "OK\n"
    expect receive(response([rival_nsec]))
      == "OK M:{b_2.rename_goodbye()} M:{b.renamed("b-3").probe()}\n"
  })
}

test "a device that's removed while it probes again says goodbye" with scenarios {
  with_server(() => {
    _ = send("hub", "ADD b pump 10.0.0.6 80\n")
    _ = conflict_with(b)
    _ = send("hub", "TICK 250\n".repeat(3))
    for _ in 0..2 { _ = conflict_with(b.renamed("b-2")) }

    b_3 = b.renamed("b-3")
    for packet in [b_3.probe(), b_3.probe(), b_3.announcement()] {
      expect send("hub", "TICK 250\n") == "OK M:{packet}\n"
    }

    expect conflict_with(b_3) == "OK M:{b_3.probe()}\n"
    asked = question(b_3.host(), :any_type, wants_unicast: true)
    expect receive(query([asked], authority: [b_3.rival().address_record()])) == "OK\n"
    expect send("hub", "REMOVE b\n") == "OK M:{b_3.removal_goodbye()}\n"
    expect send("hub", "ADD b pump 10.0.0.6 80\n") == "OK M:{b.probe()}\n"
    expect send("hub", "REMOVE b\n") == "OK\n"
  })
}

test "a live pump is announced again after another hub's goodbye to its PTR" with scenarios {
  with_server(() => {
    _ = send("hub", "ADD a pump 10.0.0.5 80\n" + "TICK 250\n".repeat(2))
    expect send("hub", "TICK 250\n") == "OK M:{pump_a.announcement()}\n"
    expect receive(response([pump_a.ptr().with_ttl(0)])) == "OK\n"
    expect send("hub", "TICK 250\n") == "OK M:{pump_a.announcement()}\n"

    // Step 5 has run. This time the PTR is an additional record, with capitals and a pointer.
    ptr = Record { ..pump_a.ptr(), name: name("_TANK._tcp.local"), data: labels("A") + pointer(12) }
    expect receive(response([], [ptr.with_ttl(0)])) == "OK\n"
    expect send("hub", "STATUS a\n") == "OK a live 250\n"
  })
}

test "a pump that's renamed says goodbye to the PTR of its announced label" with scenarios {
  with_server(() => {
    _ = send("hub", "ADD a pump 10.0.0.5 80\n" + "TICK 250\n".repeat(3))
    _ = conflict_with(pump_a)
    expect conflict_with(pump_a).starts_with("OK M:{pump_a.rename_goodbye()} M:")
    expect send("hub", "STATUS a\nREMOVE a\n") == "OK a-2 probing 250\nOK\n"
  })
}

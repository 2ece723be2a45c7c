import ./identity { Identity }

fn pump(id: Id) -> Equipment {
  Equipment { id, kind: :pump, address: [10, 0, 0, 6], port: 80 }
}

fn identity_of(id: Id) -> Identity { Identity.new(pump(id), id) }
fn probe_of(id: Id) -> Transmission { :multicast(identity_of(id).probe()) }
fn announcement_of(id: Id) -> Transmission { :multicast(identity_of(id).announcement()) }

fn probing(label: Str, wait_ms: Int) -> Status { Status { label, is_live: false, wait_ms } }
fn live(label: Str, wait_ms: Int?) -> Status { Status { label, is_live: true, wait_ms } }

// Returns a responder whose devices have each just sent their first announcement.
fn with_live(ids: [Id]) -> Responder {
  var responder = Responder.new()
  for id in ids { _ = responder.add(pump(id)) }
  for _ in 0..3 { _ = responder.tick(250) }
  responder
}

test "a device probes three times 250 ms apart, and announces twice 1000 ms apart" {
  var responder = Responder.new()
  expect responder.add(pump("a")) == [probe_of("a")]
  for packet in [probe_of("a"), probe_of("a"), announcement_of("a")] {
    expect responder.status("a") == probing("a", 250)
    expect responder.tick(249).is_empty()
    expect responder.status("a") == probing("a", 1)
    expect responder.tick(1) == [packet]
  }

  expect responder.status("a") == live("a", 1000)
  expect responder.tick(999).is_empty()
  expect responder.tick(1) == [announcement_of("a")]
  expect responder.status("a") == live("a", none)
  expect responder.tick(86_400_000).is_empty()
  expect responder.status("b") fails :not_found
}

test "a long TICK runs one step of each device, in order of addition" {
  var responder = Responder.new()
  _ = responder.add(pump("z"))
  _ = responder.tick(250)
  _ = responder.tick(250)
  expect responder.add(pump("a")) == [probe_of("a")]
  expect responder.tick(86_400_000) == [announcement_of("z"), probe_of("a")]
  expect responder.status("z") == live("z", 1000)
  expect responder.status("a") == probing("a", 250)
}

test "REMOVE frees the id, and only a live device says goodbye" {
  var responder = with_live(["a", "b"])
  expect responder.remove("a") == [:multicast(identity_of("a").goodbye())]
  expect responder.remove("a") fails :not_found
  expect responder.add(pump("a")) == [probe_of("a")]
  expect responder.tick(1000) == [announcement_of("b"), probe_of("a")]
  expect responder.remove("a").is_empty()
  expect responder.tick(1000).is_empty()
}

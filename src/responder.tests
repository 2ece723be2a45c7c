import ./dns { Question }
import ./identity { Identity }

fn pump(id: Id) -> Equipment {
  Equipment { id, kind: :pump, address: [10, 0, 0, 6], port: 80 }
}

fn identity_of(id: Id) -> Identity { Identity.new(pump(id), id) }

fn ptr_of(id: Id) -> Record { identity_of(id).records[0] }
fn srv_of(id: Id) -> Record { identity_of(id).records[1] }
fn txt_of(id: Id) -> Record { identity_of(id).records[2] }
fn address_of(id: Id) -> Record { identity_of(id).records[3] }
fn instance_nsec_of(id: Id) -> Record { identity_of(id).records[4] }
fn host_nsec_of(id: Id) -> Record { identity_of(id).records[5] }

// The records that a PTR brings, and those that an SRV does.
fn details_of(id: Id) -> List<Record> { [srv_of(id), txt_of(id), address_of(id), host_nsec_of(id)] }
fn host_records_of(id: Id) -> List<Record> { [address_of(id), host_nsec_of(id)] }

fn with_data(record: Record, data: [u8]) -> Record { Record { ..record, data } }

// Another host's record at a label's host name.
fn rival_address(label: Id) -> Record { with_data(address_of(label), [10, 0, 0, 200]) }

fn withdrawn(record: Record) -> Record { Record { ..record, ttl: 0 } }

// The same NSEC to a reader who took its data for a name, but not byte for byte.
fn in_capitals(nsec: Record) -> Record { with_data(nsec, nsec.data.upper_ascii()) }

fn multicast(answers: [Record], additional: [Record] = []) -> Transmission {
  :multicast(outgoing.response(answers, additional))
}

fn unicast(answers: [Record], additional: [Record] = []) -> Transmission {
  :unicast(outgoing.response(answers, additional))
}

fn probe_of(id: Id) -> Transmission { :multicast(identity_of(id).probe()) }
fn announcement_of(id: Id) -> Transmission { :multicast(identity_of(id).announcement()) }
fn removal_goodbye_of(id: Id) -> Transmission { :multicast(identity_of(id).removal_goodbye()) }
fn rename_goodbye_of(id: Id) -> Transmission { multicast([withdrawn(ptr_of(id))]) }

fn question(name: Str, record_type: u16 = 255, wants_unicast: Bool = false) -> Question {
  Question { name: dns.name_of(name), record_type, wants_unicast }
}

fn ask_for(record: Record, wants_unicast: Bool = false) -> Question {
  Question { name: record.name, record_type: record.record_type, wants_unicast }
}

const no_ipv6: List<Question> = [question("a.local", 28), question("a._tank._tcp.local", 28)]

fn probing(label: Str, wait_ms: Int) -> Status { Status { label, is_live: false, wait_ms } }
fn live(label: Str, wait_ms: Int?) -> Status { Status { label, is_live: true, wait_ms } }

// Returns a responder whose devices have each just sent their first announcement.
fn with_live(ids: [Id]) -> Responder {
  var responder = Responder.new()
  for id in ids { _ = responder.add(pump(id)) }
  for _ in 0..3 { _ = responder.tick(250) }
  responder
}

// Returns a responder whose devices are live, have no step left, and may multicast any record.
fn with_settled(ids: [Id]) -> Responder {
  var responder = with_live(ids)
  for _ in 0..2 { _ = responder.tick(1000) }
  responder
}

// The labels in order of addition, for talk.tests.
pub fn current_labels(responder: Responder) -> List<Text> { labels_of(responder.devices) }

fn Responder.ask(
  edit self,
  questions: [Question],
  known_answers: [Record] = [],
  authority: [Record] = [],
) -> List<Transmission> {
  @receive(:query(Query { questions, known_answers, authority }))
}

fn Responder.hear(edit self, records: [Record]) -> List<Transmission> {
  @receive(:response(records))
}

// Probing and announcing (R2, R3).

test "a device probes three times 250 ms apart, and announces twice 1000 ms apart" {
  var responder = Responder.new()
  expect responder.add(pump("a")) == [probe_of("a")]
  for packet in [probe_of("a"), probe_of("a"), announcement_of("a")] {
    expect responder.status("a") == probing("a", 250)
    expect responder.tick(249).is_empty()
    expect responder.status("a") == probing("a", 1)
    expect responder.tick(1) == [packet]
  }

  expect responder.status("a") == live("a", 1000)
  expect responder.tick(999).is_empty()
  expect responder.tick(1) == [announcement_of("a")]
  expect responder.status("a") == live("a", none)
  expect responder.tick(86_400_000).is_empty()
  expect responder.status("b") fails :not_found
}

test "a long TICK runs one step of each device, in order of addition" {
  var responder = Responder.new()
  _ = responder.add(pump("z"))
  _ = responder.tick(250)
  _ = responder.tick(250)
  expect responder.add(pump("a")) == [probe_of("a")]
  expect responder.tick(86_400_000) == [announcement_of("z"), probe_of("a")]
  expect responder.status("z") == live("z", 1000)
  expect responder.status("a") == probing("a", 250)
}

// Answers (R8 to R11).

test "each record is answered once, by device and then by type, whatever the questions' order" {
  var responder = with_settled(["z", "a"])
  _ = responder.add(pump("probing"))
  names = ["A.LOCAL", "a._tank._tcp.local", "_Tank._tcp.local", "a.local", "probing.local"]
  expect responder.ask(names.map(name => question(name))) == [
    multicast(
      [ptr_of("z"), ptr_of("a"), srv_of("a"), txt_of("a"), address_of("a")],
      details_of("z") + [host_nsec_of("a")],
    ),
  ]
  _ = responder.tick(1000)
  expect responder.ask([question("z._tank._tcp.local", 16)]) == [multicast([txt_of("z")])]
  expect responder.ask([question("z.local", 28), question("local")])
    == [multicast([host_nsec_of("z")])]
}

test "a record goes by unicast only if every question for it asks that" {
  var responder = with_settled(["a"])
  name = "a._tank._tcp.local"
  questions = [question(name, wants_unicast: true), question(name, 16)]
  expect responder.ask(questions)
    == [multicast([txt_of("a")]), unicast([srv_of("a")], host_records_of("a"))]

  // The TXT was just multicast, so it's dropped. The SRV's unicasts don't count against it.
  expect responder.ask(questions) == [unicast([srv_of("a")], host_records_of("a"))]
  expect responder.ask([question(name)]) == [multicast([srv_of("a")], host_records_of("a"))]
}

test "a record is multicast at most once a second, or every 250 ms to a probe" {
  is_probe = each(false, true)
  authority: List<Record> = if is_probe { [address_of("other")] } else { [] }
  gap_ms = if is_probe { 250 } else { 1000 }
  var responder = with_live(["a"])
  _ = responder.tick(1000)  // This sends the second announcement.
  for _ in 0..2 {
    _ = responder.tick(gap_ms - 1)
    expect responder.ask([question("a.local")], authority: authority).is_empty()
    _ = responder.tick(1)
    expect responder.ask([question("a.local")], authority: authority)
      == [multicast([address_of("a")], [host_nsec_of("a")])]
  }
}

test "a known answer is left out, and doesn't count as multicast" {
  var responder = with_settled(["a", "b"])
  browse = [question("_tank._tcp.local", 12)]
  known_answers = [Record { ..ptr_of("a"), ttl: 2250 }, Record { ..ptr_of("b"), ttl: 2249 }]
  expect responder.ask(browse, known_answers) == [multicast([ptr_of("b")], details_of("b"))]

  // A record in the authority section isn't a known answer.
  expect responder.ask(browse, authority: known_answers)
    == [multicast([ptr_of("a")], details_of("a"))]
}

test "a browse of 64 pumps gets ten packets of six devices and one of four" {
  ids = List.filled_by(64, index => Id("p{index.zero_pad(2)}"))
  var responder = with_settled(ids)
  sent = responder.ask([question("_tank._tcp.local", 12)])
  expect sent == ids.chunks(6)
    .map(six => multicast(six.map(id => ptr_of(id)), six.flat_map(id => details_of(id))))
  expect sent[0] is :multicast(packet) and packet.bytes.size == 1218
}

// Negative answers (R17).

test "a question for a type that a live device's name lacks gets that name's NSEC" {
  record_type: u16 = each(0, 1, 12, 16, 28, 33, 47, 255, 256, 0xffff)
  var responder = with_settled(["a"])
  _ = responder.add(pump("probing"))
  at_host = if record_type is 1 | 255 { address_of("a") } else { host_nsec_of("a") }
  at_instance: List<Record> = match record_type {
    16 => [txt_of("a")]
    33 => [srv_of("a")]
    255 => [srv_of("a"), txt_of("a")]
    else => [instance_nsec_of("a")]
  }

  expect responder.ask([question("A.local", record_type, true)])
    == [unicast([at_host], if record_type is 1 | 255 { [host_nsec_of("a")] } else { [] })]
  expect responder.ask([question("A._tank._tcp.local", record_type, true)])
    == [unicast(at_instance, if record_type is 33 | 255 { host_records_of("a") } else { [] })]
  expect responder.ask([question("probing.local", record_type), question("b.local", record_type)])
    .is_empty()
  expect responder.ask([question("_tank._tcp.local", record_type)]).is_empty()
    == (record_type is not 12 | 255)
}

test "each NSEC has its own multicast history, which announcements leave alone" {
  var responder = with_live(["a"])
  expect responder.ask(no_ipv6[..1]) == [multicast([host_nsec_of("a")])]
  _ = responder.tick(999)
  expect responder.ask(no_ipv6) == [multicast([instance_nsec_of("a")])]
  expect responder.tick(1) == [announcement_of("a")]
  expect responder.ask(no_ipv6) == [multicast([host_nsec_of("a")])]
}

test "a restart keeps an NSEC's multicast history, and a rename clears it" {
  is_renamed = each(false, true)
  var responder = with_settled(["a"])
  expect responder.ask(no_ipv6) == [multicast([instance_nsec_of("a"), host_nsec_of("a")])]
  _ = responder.hear([rival_address("a")])
  if is_renamed { _ = responder.hear([rival_address("a")]) }
  for _ in 0..3 { _ = responder.tick(250) }
  if is_renamed {
    expect responder.ask([question("a-2.local", 28)]) == [multicast([host_nsec_of("a-2")])]
  } else {
    expect responder.status("a") == live("a", 1000)
    expect responder.ask(no_ipv6).is_empty()
    _ = responder.tick(250)
    expect responder.ask(no_ipv6) == [multicast([instance_nsec_of("a"), host_nsec_of("a")])]
  }
}

test "an NSEC is known only with half its TTL and the same bytes" {
  var responder = with_settled(["a"])
  nsec = host_nsec_of("a")
  expect responder.ask(no_ipv6[..1], [Record { ..nsec, ttl: 60 }]).is_empty()
  expect responder.ask(no_ipv6[..1], [Record { ..nsec, ttl: 59 }, in_capitals(nsec)])
    == [multicast([nsec])]
}

// Additional records (R18).

test "a known additional record is left out by itself, and a known answer brings nothing" {
  var responder = with_settled(["a"])
  known = details_of("a")[each(0..4)]
  expect responder.ask([ask_for(ptr_of("a"))], [ptr_of("a")]).is_empty()
  expect responder.ask([ask_for(ptr_of("a"))], [known])
    == [multicast([ptr_of("a")], details_of("a").filter(record => record != known))]

  // It wasn't multicast, so it still may be. The records that it brings may not.
  expect responder.ask([ask_for(known)]) == [multicast([known])]
}

test "an answer by either route isn't additional too, and multicast has the first claim on the rest" {
  var responder = with_settled(["a"])
  expect responder.ask([ask_for(ptr_of("a"), true), ask_for(srv_of("a"))])
    == [multicast([srv_of("a")], host_records_of("a")), unicast([ptr_of("a")], [txt_of("a")])]
  _ = responder.tick(1000)
  expect responder.ask([ask_for(ptr_of("a")), ask_for(address_of("a"), true)]) == [
    multicast([ptr_of("a")], [srv_of("a"), txt_of("a"), host_nsec_of("a")]),
    unicast([address_of("a")]),
  ]
}

test "a record that was just multicast brings nothing, and only a unicast answer brings it" {
  var responder = with_settled(["a"])
  expect responder.ask([ask_for(srv_of("a"))], host_records_of("a")) == [multicast([srv_of("a")])]
  expect responder.ask([ask_for(srv_of("a"))]).is_empty()
  expect responder.ask([ask_for(srv_of("a")), ask_for(ptr_of("a"), true)])
    == [unicast([ptr_of("a")], details_of("a"))]
  expect responder.ask([ask_for(ptr_of("a"))]) == [multicast([ptr_of("a")], details_of("a")[1..])]
}

test "a multicast additional record starts its own gap" {
  is_probe = each(false, true)
  authority: List<Record> = if is_probe { [address_of("other")] } else { [] }
  var responder = with_settled(["a"])
  questions = details_of("a").map(record => ask_for(record))
  _ = responder.ask([ask_for(ptr_of("a"))])
  _ = responder.tick(if is_probe { 249 } else { 999 })
  expect responder.ask(questions, authority: authority).is_empty()
  _ = responder.tick(1)
  expect responder.ask(questions, authority: authority) == [multicast(details_of("a"))]
}

// Tie-breaks (R12).

// Returns whether a device "a" that has just sent its second probe backs off for these records.
fn backs_off(authority: [Record]) -> Bool {
  var responder = Responder.new()
  _ = responder.add(pump("a"))
  _ = responder.tick(250)
  expect responder.ask([], authority: authority).is_empty()
  if responder.status("a") == probing("a", 250) { return false }

  expect responder.status("a") == probing("a", 1000)
  for _ in 0..3 { expect responder.tick(1000) == [probe_of("a")] }
  true
}

test "the host name decides a tie-break, and the instance name only if that is tied or absent" {
  earlier_address = with_data(address_of("a"), [10, 0, 0, 5])
  later_address = with_data(address_of("a"), [10, 0, 0, 200])
  later_text = with_data(txt_of("a"), [200])
  expect backs_off([later_address])
  expect backs_off([Record { ..later_address, name: dns.name_of("A.Local"), ttl: 0 }])
  expect not backs_off([later_text, earlier_address])
  expect backs_off([later_text, address_of("a")])
  expect backs_off([later_text])
  expect not backs_off([with_data(address_of("b"), [200])])
}

test "a device's own probe is a tie, and a live device doesn't back off" {
  expect not backs_off([srv_of("a"), txt_of("a"), address_of("a")])
  var responder = with_settled(["a"])
  _ = responder.ask([], authority: [with_data(address_of("a"), [200])])
  expect responder.status("a") == live("a", none)
}

test "a tie-break counts the rival's NSECs, and not ours" {
  expect backs_off([address_of("a"), host_nsec_of("a")])
  expect backs_off([srv_of("a"), txt_of("a"), instance_nsec_of("a")])
  expect backs_off([address_of("a"), with_data(txt_of("a"), [200])])
}

// Conflicts and renames (R13, R14).

test "a conflict restarts a live device, and renames a probing one" {
  var responder = with_settled(["a"])
  two_conflicts = [rival_address("a"), with_data(txt_of("a"), "")]
  expect responder.hear(two_conflicts) == [probe_of("a")]
  expect responder.ask([question("a.local", wants_unicast: true)]).is_empty()
  expect responder.hear(two_conflicts + [rival_address("a-2")])
    == [rename_goodbye_of("a"), probe_of("a-2")]
  expect responder.status("a") == probing("a-2", 250)
  expect responder.status("a-2") fails :not_found
  expect responder.remove("a").is_empty()
}

test "records with TTL 0, our own records and other devices' PTRs don't conflict" {
  var responder = with_settled(["a"])
  if each(false, true) { _ = responder.hear([rival_address("a")]) }
  before = responder.status("a")
  own_in_capitals = Record { ..srv_of("a"), data: srv_of("a").data.upper_ascii() }
  expired = withdrawn(rival_address("a"))
  expect responder.hear([expired, address_of("a"), own_in_capitals, ptr_of("b")]).is_empty()
  expect responder.status("a") == before
}

test "a record of another type conflicts only while the device is probing" {
  text_at_host = Record { ..address_of("a"), record_type: 16 }
  var responder = with_settled(["a"])
  expect responder.hear([text_at_host]).is_empty()
  _ = responder.hear([rival_address("a")])
  expect responder.hear([text_at_host]) == [rename_goodbye_of("a"), probe_of("a-2")]
}

test "an NSEC conflicts only with a probing device, and only if it isn't that device's own" {
  nsec = each(instance_nsec_of("a"), host_nsec_of("a"))
  var responder = with_settled(["a"])
  expect responder.hear([nsec, in_capitals(nsec)]).is_empty()
  expect responder.hear([rival_address("a")]) == [probe_of("a")]
  expect responder.hear([nsec, Record { ..nsec, name: nsec.name.upper_ascii() }]).is_empty()
  expect responder.hear([in_capitals(nsec)]) == [rename_goodbye_of("a"), probe_of("a-2")]
}

test "a rename skips labels in use, and takes one that an earlier device just gave up" {
  var responder = Responder.new()
  for id in ["a-3", "a-2", "a"] { _ = responder.add(pump(Id(id))) }
  expect responder.hear([rival_address("a"), rival_address("a-3")])
    == [probe_of("a-3-2"), probe_of("a-3")]

  // It never goes back to a lower number, even if that is free again.
  _ = responder.remove("a-2")
  expect responder.hear([rival_address("a-3")]) == [probe_of("a-4")]
  expect responder.add(pump(each("a", "a-3", "a-4", "a-3-2"))) fails :duplicate
}

test "from the 15th conflict on a device waits five seconds, until it has gone live" {
  var responder = with_settled(["a"])
  for count in 1..=16 {
    sent = responder.hear([rival_address(Id(responder.status("a").label))])
    expect sent.is_empty() == (count >= 15)
    expect responder.status("a").wait_ms == if count >= 15 { 5000 } else { 250 }
  }

  for _ in 0..4 { _ = responder.tick(5000) }
  expect responder.status("a") == live("a-16", 1000)
  expect responder.hear([rival_address("a-16")]) == [probe_of("a-16")]
}

test "a lost tie-break replaces the wait of five seconds with one of a second" {
  var responder = with_settled(["a"])
  for _ in 0..15 {
    _ = responder.hear([rival_address(Id(responder.status("a").label))])
  }

  expect responder.status("a") == probing("a-15", 5000)
  expect responder.ask([], authority: [rival_address("a-15")]).is_empty()
  expect responder.status("a") == probing("a-15", 1000)
  expect responder.tick(1000) == [probe_of("a-15")]
}

// Our goodbyes, on REMOVE (R15) and on a rename (R20).

test "REMOVE frees the id, and a live device says goodbye but a new one doesn't" {
  var responder = with_live(["a", "b"])
  expect responder.remove("a") == [removal_goodbye_of("a")]
  expect responder.remove("a") fails :not_found
  expect responder.add(pump("a")) == [probe_of("a")]
  expect responder.tick(1000) == [announcement_of("b"), probe_of("a")]
  expect responder.remove("a").is_empty()
  expect responder.tick(1000).is_empty()
}

test "a device that was announced once or twice says goodbye after any of its new probes" {
  var responder = if each(false, true) { with_settled(["a"]) } else { with_live(["a"]) }
  expect responder.hear([rival_address("a")]) == [probe_of("a")]
  for _ in 0..each(0..3) { expect responder.tick(250) == [probe_of("a")] }
  has_lost_tie_break = each(false, true)
  if has_lost_tie_break {
    expect responder.ask([], authority: [rival_address("a")]).is_empty()
  }

  expect responder.status("a") == probing("a", if has_lost_tie_break { 1000 } else { 250 })
  expect responder.remove("a") == [removal_goodbye_of("a")]
  expect responder.tick(1000).is_empty()

  // The next device with that id is new.
  expect responder.add(pump("a")) == [probe_of("a")]
  expect responder.remove("a").is_empty()
}

test "a device that was never announced leaves without a packet, however far it has probed" {
  var responder = Responder.new()
  _ = responder.add(pump("a"))
  for _ in 0..each(0..3) { expect responder.tick(250) == [probe_of("a")] }
  if each(false, true) { _ = responder.ask([], authority: [rival_address("a")]) }
  expect responder.remove("a").is_empty()
}

test "REMOVE of a renamed device says goodbye only to its new label, once that has been announced" {
  var responder = with_settled(["a"])
  expect responder.hear([rival_address("a")]) == [probe_of("a")]
  expect responder.hear([rival_address("a")]) == [rename_goodbye_of("a"), probe_of("a-2")]
  ticks = each(0..=3)
  for _ in 0..ticks { _ = responder.tick(250) }
  expect responder.remove("a") == if ticks == 3 { [removal_goodbye_of("a-2")] } else { [] }
}

test "the goodbyes to lost labels come in order of addition, before any probe" {
  var responder = with_live(["z", "a", "live"])
  _ = responder.add(pump("new"))
  _ = responder.hear([rival_address("a"), rival_address("z")])
  expect responder.hear(["new", "live", "a", "z"].map(label => rival_address(Id(label))))
    == [rename_goodbye_of("z"), rename_goodbye_of("a")]
      + ["z-2", "a-2", "live", "new-2"].map(label => probe_of(Id(label)))

  // Its next label hasn't been announced.
  expect responder.hear([rival_address("a-2")]) == [probe_of("a-3")]
}

// Another host's withdrawal of a device's PTR (R19).

test "a withdrawal of a live device's PTR makes step 5 due in 250 ms, unless it's due sooner" {
  (elapsed, wait_ms) = each((0, 250), (749, 250), (750, 250), (751, 249), (999, 1), (1000, 250))
  var responder = with_live(["a"])
  _ = responder.tick(Elapsed(elapsed))
  expect responder.hear([withdrawn(ptr_of("a"))]).is_empty()
  expect responder.status("a") == live("a", wait_ms)
  expect responder.ask([question("a.local", wants_unicast: true)]).size == 1
  expect responder.tick(Elapsed(wait_ms)) == [announcement_of("a")]
  expect responder.status("a") == live("a", none)
}

test "a flood of withdrawals gets a device announced every 250 ms, no sooner and no later" {
  var responder = with_settled(["a", "b"])
  for ms in 1..=1000 {
    expect responder.hear([withdrawn(ptr_of("b"))]).is_empty()
    expect responder.tick(1) == if ms % 250 == 0 { [announcement_of("b")] } else { [] }
  }
}

test "TTL 0 does nothing in a query, in another record or to a probing device" {
  var responder = with_settled(["a"])
  _ = responder.add(pump("probing"))
  before = copy responder
  others = details_of("a") + [instance_nsec_of("a"), ptr_of("probing"), ptr_of("b")]
  expect responder.hear(others.map(record => withdrawn(record))).is_empty()
  expect responder.hear([Record { ..ptr_of("a"), ttl: 1 }]).is_empty()
  expect responder.ask([], [withdrawn(ptr_of("a"))], [withdrawn(ptr_of("a"))]).is_empty()
  expect responder == before
}

test "a packet with a withdrawal and a conflict only restarts the device" {
  var responder = with_settled(["a"])
  records = [withdrawn(ptr_of("a")), rival_address("a")]
  expect responder.hear(if each(false, true) { records.reversed() } else { records })
    == [probe_of("a")]
  expect responder.status("a") == probing("a", 250)
}

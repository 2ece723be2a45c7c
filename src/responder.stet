// The state that all connections share, and what each command does to it.
import ./device { Answers, Device, Elapsed, Status }
import ./dns { Record }
import ./equipment { Equipment, Id }
import ./incoming { Packet, Query }
import ./outgoing { Transmission }
import ./refusal { Refusal }
import ./rename

const max_devices = 64

// The devices are in order of addition.
pub type Responder { devices: List<Device> }
  claim @devices.size <= 64
  claim @devices.all_distinct(device => device.equipment.id)
  claim @devices.all_distinct(device => device.identity.label)

  // Only a TICK moves the devices' clock.
  claim every method except [tick] {
    every device in @devices {
      every was in old @devices {
        if was.equipment.id == device.equipment.id { device.history.now == was.history.now }
      }
    }
  }

  // No command leaves a step due (R3), so none can set off a step that an earlier one owed.
  claim every device in @devices { not device.is_due(0) }

pub fn Responder.new() -> Responder { Responder { devices: [] } }

pub fn Responder.add(edit self, equipment: Equipment) -> List<Transmission> fails Refusal {
  claim never panics
  claim (fails :duplicate) == any device in old @devices {
    device.equipment.id == equipment.id or device.identity.label == equipment.id
  }

  claim succeeds == (old @devices.size < 64 and not (fails :duplicate))
  claim if fails { identical(self, old self) }

  // The new device sends its first probe, and no other is touched.
  claim if succeeds {
    @devices.last() is some(added)
      and identical(@devices, old @devices + [added])
      and added.equipment == equipment
      and added.identity.label == equipment.id
      and added.history.probes.size == 1
      and outgoing.are_multicasts(result, [added.identity.probe_bytes()])
  }

  id = equipment.id
  if @devices.any(device => device.equipment.id == id or device.identity.label == id) {
    fail Refusal.duplicate
  }

  if @devices.size >= max_devices { fail Refusal.full }
  @devices.push(Device.new(equipment))
  run_due_steps(edit @devices)
}

pub fn Responder.remove(edit self, id: Id) -> List<Transmission> fails Refusal {
  claim never panics
  claim succeeds == any device in old @devices { device.equipment.id == id }
  claim if fails { identical(self, old self) }
  claim every at, device in old @devices {
    if device.equipment.id == id {
      succeeds
        and identical(@devices, (old @devices).without(at))
        and (result.is_empty() or device.has_probed())
        and if device.is_live() {
          result is [:multicast(packet)] and packet.bytes == device.identity.goodbye_bytes()
        } else {
          result.is_empty()
        }
    }
  }

  device = @devices.remove(@position_of(id))
  if device.is_live() { [:multicast(device.identity.goodbye())] } else { [] }
}

// Only a response can make a step due, so only that has to run them.
pub fn Responder.receive(edit self, packet: Packet) -> List<Transmission> {
  // Those two count conflicts, and would overflow after 2^63 of them.
  claim never panics except [Device.resolve_conflict, rename.next_number]
  claim terminates
  claim match packet {
    :query(query) => @is_after_query(old self, query, result)
    :response(records) => @is_after_response(old self, records, result)
    :ignored => result.is_empty() and identical(self, old self)
  }

  match packet {
    :query(query) => @hear_query(query)
    :response(records) => @hear_response(records)
    :ignored => []
  }
}

fn Responder.hear_query(edit self, query: Query) -> List<Transmission> {
  claim @is_after_query(old self, query, result)

  sent = answer(edit @devices, query)
  for edit device in @devices { device.hear_rival(query.authority) }
  sent
}

fn Responder.hear_response(edit self, records: [Record]) -> List<Transmission> {
  claim @is_after_response(old self, records, result)

  resolve_conflicts(edit @devices, records)
  spec resolved = @devices
  sent = run_due_steps(edit @devices)
  prove every i in 0..resolved.size {
    labels_at_turn(old @devices, @devices, i) == labels_at_turn(old @devices, resolved, i)
  }

  proof flat_map_same(
    resolved,
    device => device.packets_due(0),
    range_list(0, resolved.size),
    i => new_probe(old @devices, @devices, records, i),
  )
  sent
}

spec fn Responder.is_after_query(self, was: Responder, query: Query, sent: [Transmission]) -> Bool {
  opaque
  are_answers(sent, was.devices, query)
    and @devices.size == was.devices.size
    and every i, device in @devices { device.is_after_query(was.devices[i], query) }
}

spec fn Responder.is_after_response(
  self,
  was: Responder,
  records: [Record],
  sent: [Transmission],
) -> Bool {
  opaque
  outgoing.are_multicasts(sent, new_probes(was.devices, @devices, records))
    and @devices.size == was.devices.size
    and every i, device in @devices {
      if was.devices[i].is_in_conflict(records) {
        device.is_after_conflict(was.devices[i], labels_at_turn(was.devices, @devices, i))
          and device.is_probing_again()
      } else {
        identical(device, was.devices[i])
      }
    }
}

spec fn are_answers(sent: [Transmission], devices: [Device], query: Query) -> Bool {
  outgoing.are_answers(
    sent,
    devices.flat_map(device => device.multicast_answers(query)),
    devices.flat_map(device => device.unicast_answers(query)),
  )
}

// The first probes of the devices that these records restart, if they don't have to wait.
spec fn new_probes(was: [Device], now: [Device], records: [Record]) -> [List<u8>] {
  range_list(0, was.size).flat_map(i => new_probe(was, now, records, i))
}

spec fn new_probe(was: [Device], now: [Device], records: [Record], i: Int) -> [List<u8>] {
  if 0 <= i < min(was.size, now.size)
      and was[i].is_in_conflict(records)
      and now[i].conflict_wait_ms() == 0 {
    [now[i].identity.probe_bytes()]
  } else {
    []
  }
}

// The labels in use once the devices before this one have had their conflicts resolved.
spec fn labels_at_turn(was: [Device], now: [Device], turn: Int) -> [Text] {
  require 0 <= turn <= was.size, turn <= now.size
  claim result.size == was.size
  claim every i, label in result {
    label == if i < turn { now[i].identity.label } else { was[i].identity.label }
  }

  (now[..turn] + was[turn..]).map(device => device.identity.label)
}

pub fn Responder.tick(edit self, elapsed: Elapsed) -> List<Transmission> {
  claim never panics
  claim outgoing.are_multicasts(
    result,
    (old @devices).flat_map(device => device.packets_due(elapsed)),
  )
  claim @devices.size == old @devices.size
  claim every i, was in old @devices {
    if was.is_due(elapsed) {
      @devices[i].is_after_step(was, elapsed)
    } else {
      @devices[i].is_after_wait(was, elapsed)
    }
  }

  for edit device in @devices { device.pass_time(elapsed) }
  proof flat_map_same(
    old @devices,
    device => device.packets_due(elapsed),
    @devices,
    device => device.packets_due(0),
  )
  run_due_steps(edit @devices)
}

pub fn Responder.status(self, id: Id) -> Status fails Refusal {
  claim never panics

  @devices[@position_of(id)].status()
}

pub fn Responder.labels(self) -> List<Text> { labels_of(@devices) }

fn Responder.position_of(self, id: Id) -> Size fails Refusal {
  @devices.find_where(device => device.equipment.id == id) else fail Refusal.not_found
}

fn answer(edit devices: List<Device>, query: Query) -> List<Transmission> {
  claim are_answers(result, old devices, query)
  claim devices.size == old devices.size
  claim every i, was in old devices {
    if was.is_live() { devices[i].is_after_answers(was, query) } else { identical(devices[i], was) }
  }

  var answers = Answers {}
  for at, edit device in devices {
    invariant answers.multicast == (old devices)[..at].flat_map(was => was.multicast_answers(query))
    invariant answers.unicast == (old devices)[..at].flat_map(was => was.unicast_answers(query))
    invariant every record in answers.multicast { outgoing.is_sendable(record) }
    invariant every record in answers.unicast { outgoing.is_sendable(record) }

    device.answer(query, edit answers)
  }

  outgoing.answers_to_send(answers.multicast, answers.unicast)
}

// A label that one device gives up here is free for the devices after it.
fn resolve_conflicts(edit devices: List<Device>, records: [Record]) {
  proved require devices.all_distinct(device => device.identity.label)
  claim devices.all_distinct(device => device.identity.label)
  claim devices.size == old devices.size
  claim are_resolved(old devices, devices, records, devices.size)

  for at in 0..devices.size {
    invariant devices.all_distinct(device => device.identity.label)
    invariant are_resolved(old devices, devices, records, at)

    if devices[at].has_conflict(records) {
      labels_in_use = labels_of(devices)
      spec earlier = devices
      devices[at].resolve_conflict(labels_in_use)
      prove labels_in_use == labels_at_turn(old devices, devices, at)
      prove every i in 0..at {
        labels_at_turn(old devices, devices, i) == labels_at_turn(old devices, earlier, i)
      }
    }
  }
}

spec fn are_resolved(was: [Device], now: [Device], records: [Record], count: Int) -> Bool {
  was.size == now.size and every i, device in now {
    if i < count and was[i].is_in_conflict(records) {
      device.is_after_conflict(was[i], labels_at_turn(was, now, i))
        and device.is_restarted(device.conflict_wait_ms())
    } else {
      identical(device, was[i])
    }
  }
}

fn labels_of(devices: [Device]) -> List<Text> { devices.map(device => device.identity.label) }

// Runs at most one step of each device (R3).
fn run_due_steps(edit devices: List<Device>) -> List<Transmission> {
  claim outgoing.are_multicasts(result, (old devices).flat_map(device => device.packets_due(0)))
  claim devices.size == old devices.size
  claim every i, was in old devices {
    if was.is_due(0) { devices[i].is_after_step(was, 0) } else { identical(devices[i], was) }
  }

  var sent = List<Transmission>()
  for at, edit device in devices {
    invariant outgoing.are_multicasts(sent, (old devices)[..at].flat_map(was => was.packets_due(0)))

    if device.run_due_step() is some(packet) { sent.push(:multicast(packet)) }
  }

  sent
}

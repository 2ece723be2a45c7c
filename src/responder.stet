// The state that all connections share, and what each command does to it.
import ./device { Answers, Device, Elapsed, Status }
import ./dns { Record }
import ./equipment { Equipment, Id }
import ./incoming { Packet, Query }
import ./outgoing { Transmission }
import ./refusal { Refusal }

const max_devices = 64

// The devices are in order of addition.
pub type Responder { devices: List<Device> }
  claim @devices.size <= 64
  claim @devices.all_distinct(device => device.equipment.id)
  claim @devices.all_distinct(device => device.identity.label)

pub fn Responder.new() -> Responder { Responder { devices: [] } }

pub fn Responder.add(edit self, equipment: Equipment) -> List<Transmission> fails Refusal {
  id = equipment.id
  if @devices.any(device => device.equipment.id == id or device.identity.label == id) {
    fail Refusal.duplicate
  }

  if @devices.size >= max_devices { fail Refusal.full }
  @devices.push(Device.new(equipment))
  @run_due_steps()
}

pub fn Responder.remove(edit self, id: Id) -> List<Transmission> fails Refusal {
  claim succeeds == any device in old @devices { device.equipment.id == id }
  claim every at, device in old @devices {
    if device.equipment.id == id {
      succeeds
        and identical(@devices, (old @devices).without(at))
        and (result.is_empty() or device.has_probed())
        and if device.is_live() {
          result is [:multicast(packet)] and packet.bytes == device.identity.goodbye_bytes()
        } else {
          result.is_empty()
        }
    }
  }

  device = @devices.remove(@position_of(id))
  if device.is_live() { [:multicast(device.identity.goodbye())] } else { [] }
}

pub fn Responder.receive(edit self, packet: Packet) -> List<Transmission> {
  var sent = List<Transmission>()
  match packet {
    :query(query) => {
      sent = @answer(query)
      for edit device in @devices { device.hear_rival(query.authority) }
    }
    :response(records) => @resolve_conflicts(records)
    :ignored => {}
  }

  sent + @run_due_steps()
}

pub fn Responder.tick(edit self, elapsed: Elapsed) -> List<Transmission> {
  for edit device in @devices { device.pass_time(elapsed) }
  @run_due_steps()
}

pub fn Responder.status(self, id: Id) -> Status fails Refusal {
  @devices[@position_of(id)].status()
}

pub fn Responder.labels(self) -> List<Text> { @devices.map(device => device.identity.label) }

fn Responder.position_of(self, id: Id) -> Size fails Refusal {
  @devices.find_where(device => device.equipment.id == id) else fail Refusal.not_found
}

fn Responder.answer(edit self, query: Query) -> List<Transmission> {
  var answers = Answers {}, sent = List<Transmission>()
  for edit device in @devices { device.answer(query, edit answers) }
  for packet in outgoing.responses(answers.multicast) { sent.push(:multicast(packet)) }
  for packet in outgoing.responses(answers.unicast) { sent.push(:unicast(packet)) }
  sent
}

// A label that one device gives up here is free for the devices after it.
fn Responder.resolve_conflicts(edit self, records: [Record]) {
  for at in 0..@devices.size {
    invariant @devices.size == old @devices.size
    invariant @devices.all_distinct(device => device.equipment.id)
    invariant @devices.all_distinct(device => device.identity.label)

    if @devices[at].has_conflict(records) {
      labels_in_use = @labels()
      spec was = @devices
      prove every i in 0..was.size { labels_in_use[i] == was[i].identity.label }
      @devices[at].resolve_conflict(labels_in_use)
      prove every i in 0..was.size {
        i == at or @devices[at].identity.label != was[i].identity.label
      }
    }
  }
}

// Runs at most one step of each device (R3).
fn Responder.run_due_steps(edit self) -> List<Transmission> {
  var sent = List<Transmission>()
  for edit device in @devices {
    if device.run_due_step() is some(packet) { sent.push(:multicast(packet)) }
  }

  sent
}

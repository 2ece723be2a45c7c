// The state that all connections share, and what each command does to it.
import ./equipment { Equipment }
import ./identity { Identity }
import ./outgoing { Transmission }
import ./refusal { Refusal }

const max_devices = 64

// The devices are in order of addition.
pub type Responder { devices: List<Equipment> }

pub fn Responder.new() -> Responder { Responder { devices: [] } }

pub fn Responder.add(edit self, equipment: Equipment) -> List<Transmission> fails Refusal {
  if @devices.any(device => device.id == equipment.id) { fail Refusal.duplicate }
  if @devices.size >= max_devices { fail Refusal.full }
  @devices.push(equipment)
  [:multicast(Identity.new(equipment, equipment.id).probe())]
}

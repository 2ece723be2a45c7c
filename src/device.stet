// One device, as it probes for a label and then announces it.
//
// Times are kept relative to now, so there's no clock to overflow.
import ./equipment { Equipment }
import ./identity { Identity }

const probe_gap_ms = 250
const announcement_gap_ms = 1000

// How far one TICK moves the clock, in milliseconds.
pub type Elapsed = Int where 0 <= it <= 86_400_000

type Step = first_probe | second_probe | third_probe | first_announcement | second_announcement
data Pending { step: Step, wait_ms: Int }

pub type Device {
  pub readonly equipment: Equipment,
  pub readonly identity: Frozen<Identity>,  // Frozen, since every command copies every device.
  pending: Pending? = Pending { step: :first_probe, wait_ms: 0 },
}

pub data Status { label: Text, is_live: Bool, wait_ms: Int? }

pub fn Device.new(equipment: Equipment) -> Device {
  Device { equipment, identity: Frozen.of(Identity.new(equipment, equipment.id)) }
}

pub fn Device.is_live(self) -> Bool {
  pending = @pending else return true
  pending.step is :second_announcement
}

pub fn Device.status(self) -> Status {
  Status { label: @identity.label, is_live: @is_live(), wait_ms: @pending?.wait_ms }
}

pub fn Device.pass_time(edit self, elapsed: Elapsed) {
  // The next gap counts from when a step runs, so it doesn't matter how overdue the step is.
  if edit @pending is some(pending) { pending.wait_ms = max(pending.wait_ms - elapsed, 0) }
}

// Runs the next step if it's due, and returns the packet to multicast (R2).
pub fn Device.run_due_step(edit self) -> List<u8>? {
  pending = try @pending
  if pending.wait_ms > 0 { return none }
  step = pending.step
  @pending = pending_after(step)
  match step {
    :first_probe | :second_probe | :third_probe => @identity.probe()
    :first_announcement | :second_announcement => @identity.announcement()
  }
}

table pending_after(step: Step) -> Pending? {
  :first_probe         => Pending { step: :second_probe, wait_ms: probe_gap_ms }
  :second_probe        => Pending { step: :third_probe, wait_ms: probe_gap_ms }
  :third_probe         => Pending { step: :first_announcement, wait_ms: probe_gap_ms }
  :first_announcement  => Pending { step: :second_announcement, wait_ms: announcement_gap_ms }
  :second_announcement => none
}

// One device, as it probes for a label, announces it and defends it. Its answers to queries are in
// answers.stet.
//
// Times are kept relative to now, so there's no clock to overflow.
part answers, rules/device, rules/answers, proofs/answers

import ./dns { Record }
import ./equipment { Equipment }
import ./history { History }
import ./identity { Identity }
import ./incoming { Query }
import ./outgoing { Bundle, Datagram }
import ./rename
import ./suppression
import ./wire

const probe_gap_ms = 250
const announcement_gap_ms = 1000
const lost_tie_break_wait_ms = 1000
const withdrawal_wait_ms = 250

// From this many conflicts on, a device waits before it probes again (R14).
const many_conflicts = 15
const many_conflicts_wait_ms = 5000

// How far one TICK moves the clock, in milliseconds.
pub type Elapsed = Int where 0 <= it <= 86_400_000

// R2's five steps. Each withdrawal can repeat the last (R19).
type Step = first_probe | second_probe | third_probe | first_announcement | later_announcement
data Pending { step: Step, wait_ms: Int }

pub type Device {
  pub readonly equipment: Equipment,
  pub readonly identity: Frozen<Identity>,  // Frozen, since every command copies every device.
  pending: Pending? = Pending { step: :first_probe, wait_ms: 0 },
  label_number: Int = 1,  // The n of its label id-n, or 1 if it hasn't been renamed.
  conflict_count: Int = 0,  // Counted since it was added or last went live.
  pub readonly is_announced: Bool = false,  // Whether apps have been told of its present label.

  // How long ago each record was last multicast, counted only as far as the longest gap.
  multicast_ages_ms: [Int; 6] = never_multicast,

  pub readonly history: ProofOnly<History> = proof_only(History {}),
}
  claim @identity.describes(@equipment)
  claim @label_number >= 1
  claim @identity.label
    == if @label_number == 1 {
      @equipment.id.bytes
    } else {
      rename.label_of(@equipment.id, @label_number)
    }
  claim every method except [resolve_conflict, take_next_label] {
    @label_number == old @label_number
  }

  // A device is live only after three probes under its present label.
  claim if @is_live() { @has_probed() }
  claim if @pending is some(pending) and not @is_live() {
    @history.probes.size == Int(pending.step)
      and @history.round_until(@history.now + pending.wait_ms)
        .has_only_probed(@identity.probe_bytes())
  }

  // The flag agrees with what was really sent under the present label.
  claim if @is_announced {
    @is_listed() and @has_ever_probed()
  } else {
    not @is_live() and @history.multicasts.is_empty()
  }

  // Whatever it hears, a device is never announced twice within 250 ms.
  claim every i in 1..@history.announced_at.size {
    @history.announced_at[i - 1] + 250 <= @history.announced_at[i]
  }
  claim every at in @history.announced_at {
    at <= @history.now
      and if @pending is some(pending) and pending.step is not :first_probe {
        at + 250 <= @history.now + pending.wait_ms
      }
  }

  // The ages agree with what was really multicast.
  claim every age in @multicast_ages_ms { 0 <= age <= 1000 }
  claim every sent in @history.multicasts { sent.at <= @history.now }
  claim every i in 0..6 {
    @history.gives_age(@identity.records[i], @multicast_ages_ms[i])
  }

  // The history gains only what a step or an answer sends, and only the time that a TICK passes.
  // Only a rename clears its multicasts.
  claim every method except [run_due_step, answer, note_multicast] {
    @history.multicasts
      == if @label_number == old @label_number { old @history.multicasts } else { [] }
  }
  claim every method except [run_due_step] {
    @history.probes.is_prefix_of(old @history.probes)
      and @history.announced_at == old @history.announced_at
  }
  claim every method {
    @history.earlier_rounds == old @history.earlier_rounds
      or @history.earlier_rounds == (old @history).after_restart().earlier_rounds
  }
  claim every method except [pass_time] { @history.now == old @history.now }

// Tests compare everything but the history, which only proofs have. The pattern has to name each
// field, so a new one can't be left out.
pub Device is Equal {
  fn equals(self, other: Device) -> Bool {
    Device {
      equipment,
      identity,
      pending,
      label_number,
      conflict_count,
      is_announced,
      multicast_ages_ms,
      history: _,
    } = other

    @equipment == equipment
      and @identity == identity
      and @pending == pending
      and @label_number == label_number
      and @conflict_count == conflict_count
      and @is_announced == is_announced
      and @multicast_ages_ms == multicast_ages_ms
  }
}

pub data Status { label: Text, is_live: Bool, wait_ms: Int? }

pub fn Device.new(equipment: Equipment) -> Device {
  claim result.equipment == equipment and result.identity.label == equipment.id
  claim result.history == History {} and result.is_restarted(0) and result.has_counted_no_conflict()

  Device { equipment, identity: Frozen.of(Identity.new(equipment, equipment.id)) }
}

pub fn Device.is_live(self) -> Bool {
  pending = @pending else return true
  pending.step is :later_announcement
}

pub fn Device.status(self) -> Status {
  Status { label: @identity.label, is_live: @is_live(), wait_ms: @pending?.wait_ms }
}

pub fn Device.pass_time(edit self, elapsed: Elapsed) {
  claim @is_after_wait(old self, elapsed)

  @history = proof_only(@history.after_time(elapsed))

  // The next gap counts from when a step runs, so it doesn't matter how overdue the step is.
  if edit @pending is some(pending) { pending.wait_ms = max(pending.wait_ms - elapsed, 0) }
  for edit age in @multicast_ages_ms { age = min(age + elapsed, repeat_gap_ms) }
}

// Runs the next step if it's due, and returns the packet to multicast (R2).
pub fn Device.run_due_step(edit self) -> Datagram? {
  claim (old self).packets_due(0) == if result is some(packet) { [packet.bytes] } else { [] }
  claim if (old self).is_due(0) { @is_after_step(old self, 0) } else { identical(self, old self) }

  pending = try @pending
  if pending.wait_ms > 0 { return none }
  step = pending.step
  @pending = pending_after(step)
  if step is :first_announcement { @conflict_count = 0 }
  match step {
    :first_probe | :second_probe | :third_probe => {
      packet = @identity.probe()
      @history = proof_only(@history.after_probe(packet.bytes))
      packet
    }
    :first_announcement | :later_announcement => {
      @is_announced = true
      for at in 0..@identity.announced_records().size { @multicast_ages_ms[at] = 0 }
      @history = proof_only(@history.after_announcement(@identity.announced_records()))
      @identity.announcement()
    }
  }
}

table pending_after(step: Step) -> Pending? {
  :first_probe        => Pending { step: :second_probe, wait_ms: probe_gap_ms }
  :second_probe       => Pending { step: :third_probe, wait_ms: probe_gap_ms }
  :third_probe        => Pending { step: :first_announcement, wait_ms: probe_gap_ms }
  :first_announcement => Pending { step: :later_announcement, wait_ms: announcement_gap_ms }
  :later_announcement => none
}

// Backs off if a rival is probing for one of this device's names with later records (R12).
pub fn Device.hear_rival(edit self, authority: [Record]) {
  claim @is_after_rival(old self, authority)

  if not @is_live() and @identity.contest(authority) is :lose { @restart(lost_tie_break_wait_ms) }
}

// Makes an announcement due if another host has withdrawn this live device's PTR (R19).
pub fn Device.hear_withdrawals(edit self, records: [Record]) {
  claim @is_after_withdrawals(old self, records)

  if not @is_live() or not records.any(record => @identity.is_withdrawal(record)) { return }
  wait_ms = min(@pending?.wait_ms else withdrawal_wait_ms, withdrawal_wait_ms)
  @pending = Pending { step: :later_announcement, wait_ms }
}

pub fn Device.has_conflict(self, records: [Record]) -> Bool {
  claim result == @is_in_conflict(records)

  records.any(record => @identity.conflicts_with(record, @is_live()))
}

// Starts probing again, under a new label unless the device was live (R14). Returns the goodbye
// to the old label, if apps have been told of it (R20).
pub fn Device.resolve_conflict(edit self, labels_in_use: [Text]) -> Datagram? {
  claim @is_after_conflict(old self, labels_in_use) and @is_restarted(@conflict_wait_ms())
  claim (old self).is_live() or not labels_in_use.has(@identity.label)
  claim (old self).rename_goodbye_on_conflict()
    == if result is some(packet) { [packet.bytes] } else { [] }

  // It says goodbye only to a label that it has probed for three times.
  claim result is none or (old self).has_ever_probed()

  if @is_live() {
    @restart_after_conflict()
    return none
  }

  goodbye = if @is_announced { @identity.rename_goodbye() } else { none }
  @restart_after_conflict()
  @take_next_label(labels_in_use)
  goodbye
}

fn Device.restart_after_conflict(edit self) {
  @conflict_count = one_more_conflict(@conflict_count)
  @restart(if @conflict_count >= many_conflicts { many_conflicts_wait_ms } else { 0 })
}

// Nothing has been sent under the new label, so the device has to have just restarted.
fn Device.take_next_label(edit self, labels_in_use: [Text]) {
  proved require @pending?.step is some(:first_probe)

  @label_number = rename.next_number(@equipment.id, @label_number, labels_in_use)
  @identity = Frozen.of(Identity.new(@equipment, rename.numbered(@equipment.id, @label_number)))
  @is_announced = false
  @multicast_ages_ms = never_multicast
  @history = proof_only(@history.after_rename())
}

// This stands alone so that the claim against panics can leave out just its overflow.
pub fn one_more_conflict(count: Int) -> Int { count + 1 }

fn Device.restart(edit self, wait_ms: Int) {
  @pending = Pending { step: :first_probe, wait_ms }
  @history = proof_only(@history.after_restart())
}

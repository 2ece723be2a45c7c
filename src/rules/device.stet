// The specification's rules for one device's life, in the terms that its claims use.
part of device

// Whether the device has sent three probes under its present label since it last restarted, and
// waited 250 ms after each.
pub spec fn Device.has_probed(self) -> Bool {
  @history.round_until(@history.now).is_complete(@identity.probe_bytes())
}

// The same, but it may have restarted since.
pub spec fn Device.has_ever_probed(self) -> Bool {
  @has_probed()
    or any round in @history.earlier_rounds { round.is_complete(@identity.probe_bytes()) }
}

// Whether apps may list the device under its present label, since it has multicast that PTR.
pub spec fn Device.is_listed(self) -> Bool { @history.has_multicast(@identity.ptr()) }

// Whether the device has all three probes ahead of it, the first in `wait_ms`.
pub spec fn Device.is_restarted(self, wait_ms: Int) -> Bool {
  not @is_live() and @history.probes.is_empty() and @pending?.wait_ms == wait_ms
}

pub spec fn Device.is_due(self, elapsed: Int) -> Bool {
  @pending is some(pending) and pending.wait_ms <= elapsed
}

// The packet of the step that's due after `elapsed`, if one is.
pub spec fn Device.packets_due(self, elapsed: Int) -> [List<u8>] {
  if not @is_due(elapsed) { return [] }
  if @history.probes.size < 3 {
    [@identity.probe_bytes()]
  } else {
    [wire.response(@identity.r1_records(), [])]
  }
}

// Whether the device is what `was` becomes if `elapsed` passes and it then runs one step.
pub spec fn Device.is_after_step(self, was: Device, elapsed: Int) -> Bool {
  so_far = was.history.after_time(elapsed)
  @is_same_device(was)
    and @conflict_count == (if @is_live() and not was.is_live() { 0 } else { was.conflict_count })
    and if so_far.probes.size < 3 {
      not @is_live()
        and @history == so_far.after_probe(was.identity.probe_bytes())
        and @pending?.wait_ms == 250
    } else {
      @is_live()
        and @history == so_far.after_announcement(was.identity.r1_records())
        and @pending?.wait_ms == if was.is_live() { none } else { 1000 }
    }
}

// Whether the device is what `was` becomes if `elapsed` passes and it runs no step.
pub spec fn Device.is_after_wait(self, was: Device, elapsed: Int) -> Bool {
  @is_same_device(was)
    and @history == was.history.after_time(elapsed)
    and @conflict_count == was.conflict_count
    and match was.pending {
      none => @pending is none
      some(earlier) => @pending is some(pending)
        and pending.step == earlier.step
        and pending.wait_ms == max(earlier.wait_ms - elapsed, 0)
    }
}

pub spec fn Device.is_same_device(self, was: Device) -> Bool {
  @equipment == was.equipment and @identity == was.identity and @label_number == was.label_number
}

// A probing device that loses restarts in a second under the same label. Nothing else changes
// (R12).
pub spec fn Device.is_after_rival(self, was: Device, authority: [Record]) -> Bool {
  if was.is_live() or not was.identity.loses_to(authority) { return identical(self, was) }
  @is_restarted(1000)
    and @is_same_device(was)
    and @conflict_count == was.conflict_count
    and @history == was.history.after_restart()
}

pub spec fn Device.is_after_query(self, was: Device, query: Query) -> Bool {
  if was.is_live() { @is_after_answers(was, query) } else { @is_after_rival(was, query.authority) }
}

// Whether these records of a response take the device off apps' lists while it's live.
pub spec fn Device.is_withdrawn_by(self, records: [Record]) -> Bool {
  @is_live() and any record in records {
    record.ttl == 0 and dns.is_same_record(@identity.ptr(), record)
  }
}

// A device that's withdrawn has step 5 due in 250 ms, or sooner if it already was. Nothing else
// changes (R19).
pub spec fn Device.is_after_withdrawals(self, was: Device, records: [Record]) -> Bool {
  if not was.is_withdrawn_by(records) { return identical(self, was) }
  identical(self, Device { ..was, pending: @pending })
    and @is_live()
    and @pending?.wait_ms == if was.is_due(250) { was.pending?.wait_ms } else { 250 }
}

pub spec fn Device.is_in_conflict(self, records: [Record]) -> Bool {
  any record in records { @identity.is_conflict(record, @is_live()) }
}

// Whether the device has counted one conflict, and has the label that R14 gives it.
pub spec fn Device.is_after_conflict(self, was: Device, labels_in_use: [Text]) -> Bool {
  @equipment == was.equipment
    and @history.now == was.history.now
    and @conflict_count == was.conflict_count + 1
    and if was.is_live() {
      @identity == was.identity and @history.multicasts == was.history.multicasts
    } else {
      rename.is_next(@equipment.id, was.label_number, labels_in_use, @label_number)
        and @history.multicasts.is_empty()
    }
}

// A conflict renames a probing device, which says goodbye to its label if apps may list it (R20).
pub spec fn Device.rename_goodbye_on_conflict(self) -> [List<u8>] {
  if @is_listed() and not @is_live() { [@identity.rename_goodbye_bytes()] } else { [] }
}

pub spec fn Device.has_counted_no_conflict(self) -> Bool { @conflict_count == 0 }

pub spec fn Device.conflict_wait_ms(self) -> Int {
  if @conflict_count >= 15 { 5000 } else { 0 }
}

// Whether the device has just restarted for a conflict, and has sent its first probe if it's due.
pub spec fn Device.is_probing_again(self) -> Bool {
  if @conflict_wait_ms() > 0 { return @is_restarted(@conflict_wait_ms()) }
  @has_just_begun_probing()
}

pub spec fn Device.has_just_begun_probing(self) -> Bool {
  not @is_live() and @history.probes.size == 1 and @pending?.wait_ms == 250
}

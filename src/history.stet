// What a device has sent, and when. Only claims read this, so it's never worked out.
import ./dns { Record }

pub spec data Probe { at: Int, packet: List<u8> }
pub spec data Multicast { at: Int, record: Record }

// The probes that a device sent without a restart between them, up to the time `until`.
pub spec data Round { probes: List<Probe>, until: Int }

// Times are in milliseconds since the device was added.
pub spec data History {
  now: Int = 0,
  probes: List<Probe> = [],          // since it was added or last restarted
  earlier_rounds: List<Round> = [],  // each ended by a restart, under any label
  multicasts: List<Multicast> = [],  // in announcements and replies, under the present label
  announced_at: List<Int> = [],      // under any label
}

pub spec fn History.after_time(self, elapsed: Int) -> History {
  History { ..self, now: @now + elapsed }
}

pub spec fn History.after_probe(self, packet: [u8]) -> History {
  History { ..self, probes: @probes + [Probe { at: @now, packet }] }
}

pub spec fn History.after_multicast(self, records: [Record]) -> History {
  History {
    ..self,
    multicasts: @multicasts + records.map(record => Multicast { at: @now, record }),
  }
}

pub spec fn History.after_announcement(self, records: [Record]) -> History {
  History { ..@after_multicast(records), announced_at: @announced_at + [@now] }
}

pub spec fn History.after_restart(self) -> History {
  History { ..self, probes: [], earlier_rounds: @earlier_rounds + [@round_until(@now)] }
}

pub spec fn History.after_rename(self) -> History { History { ..self, multicasts: [] } }

pub spec fn History.round_until(self, until: Int) -> Round { Round { probes: @probes, until } }

// Whether each probe was this packet, and each gives a rival 250 ms to object before the next one
// or before the round's end.
pub spec fn Round.has_only_probed(self, packet: [u8]) -> Bool {
  every i, probe in @probes {
    probe.packet == packet
      and probe.at + 250 <= if i + 1 < @probes.size { @probes[i + 1].at } else { @until }
  }
}

pub spec fn Round.is_complete(self, packet: [u8]) -> Bool {
  @probes.size == 3 and @has_only_probed(packet)
}

pub spec fn History.has_multicast(self, record: Record) -> Bool {
  any sent in @multicasts { sent.record == record }
}

pub spec fn History.has_multicast_within(self, record: Record, gap_ms: Int) -> Bool {
  any sent in @multicasts { sent.record == record and @now - sent.at < gap_ms }
}

// Whether the record was last multicast `age_ms` ago, where 1000 stands for any longer time too.
pub spec fn History.gives_age(self, record: Record, age_ms: Int) -> Bool {
  0 <= age_ms <= 1000
    and not @has_multicast_within(record, age_ms)
    and (age_ms == 1000 or @has_multicast_within(record, age_ms + 1))
}

pub proof fn age_after_multicast(was: History, sent: [Record], record: Record, age_ms: Int) {
  require was.gives_age(record, age_ms), every earlier in was.multicasts { earlier.at <= was.now }
  claim was.after_multicast(sent).gives_age(record, if sent.has(record) { 0 } else { age_ms })
}

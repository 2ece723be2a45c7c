// What a device has sent, and when. Only claims read this, so it's never worked out.

pub spec data Probe { at: Int, packet: List<u8> }

// Times are in milliseconds since the device was added.
pub spec data History {
  now: Int = 0,
  probes: List<Probe> = [],  // since it was added or last restarted
}

pub spec fn History.after_time(self, elapsed: Int) -> History {
  History { ..self, now: @now + elapsed }
}

pub spec fn History.after_probe(self, packet: [u8]) -> History {
  History { ..self, probes: @probes + [Probe { at: @now, packet }] }
}

pub spec fn History.after_restart(self) -> History { History { ..self, probes: [] } }

// Whether each probe was this packet, and each gives a rival 250 ms to object before the next one
// or before the time `until`.
pub spec fn History.has_only_probed(self, packet: [u8], until: Int) -> Bool {
  every i, probe in @probes {
    probe.packet == packet
      and probe.at + 250 <= if i + 1 < @probes.size { @probes[i + 1].at } else { until }
  }
}

// The names and records that a device has under one label (R1), and the packets that carry them.
part rules/identity, proofs/identity

import ./dns { Name, Question, Record }
import ./equipment { Equipment }
import ./incoming
import ./outgoing { Datagram }
import ./tie_break { Entry, Outcome }
import ./wire

const service_name = dns.name_of("_tank._tcp.local")
const domain_name = dns.name_of("local")
const long_ttl: u32 = 4500
const short_ttl: u32 = 120

pub type Identity {
  pub readonly label: Text,
  pub readonly instance_name: Name,
  pub readonly host_name: Name,
  pub readonly records: [Record; 4],  // PTR, SRV, TXT and A, in that order
}
  claim 1 <= @label.size <= 63
  claim @instance_name == [u8(@label.size)] + @label + tank_tcp_local()
  claim @host_name == [u8(@label.size)] + @label + local()
  claim is_row(@records[0], 12, tank_tcp_local(), 4500) and @records[0].data == @instance_name
  claim is_row(@records[1], 33, @instance_name, 120)
    and @records[1].data.size >= 6
    and @records[1].data[6..] == @host_name
  claim is_row(@records[2], 16, @instance_name, 4500) and @records[2].data.size <= 11
  claim is_row(@records[3], 1, @host_name, 120) and @records[3].data.size == 4
  claim every record in @records { wire.is_record(record) and wire.record_size(record) <= 200 }

pub fn Identity.new(equipment: Equipment, label: Str) -> Identity {
  proved require 1 <= label.size <= 63
  claim result.label == label and result.describes(equipment)

  instance_name = dns.with_length(label) + service_name
  host_name = dns.with_length(label) + domain_name
  location = concat([[0, 0, 0, 0], equipment.port.be_bytes(), host_name])
  description = dns.with_length("kind={equipment.kind.name}")
  records = [
    Record { name: service_name, record_type: dns.type_ptr, ttl: long_ttl, data: instance_name },
    Record { name: instance_name, record_type: dns.type_srv, ttl: short_ttl, data: location },
    Record { name: instance_name, record_type: dns.type_txt, ttl: long_ttl, data: description },
    Record {
      name: host_name,
      record_type: dns.type_a,
      ttl: short_ttl,
      data: copy equipment.address[..],
    },
  ]
  Identity { label, instance_name, host_name, records }
}

// The records at the device's own two names. The PTR's name is shared by every device.
fn Identity.unique_records(self) -> [Record] { @records[1..] }

pub fn Identity.probe(self) -> Datagram {
  claim result.bytes == @probe_bytes()
  claim wire.has_probe(result.bytes, @questions(), @records[1..])

  questions = [
    Question { name: @instance_name, record_type: dns.type_any, wants_unicast: true },
    Question { name: @host_name, record_type: dns.type_any, wants_unicast: true },
  ]
  outgoing.probe(questions, @unique_records())
}

pub fn Identity.announcement(self) -> Datagram {
  claim result.bytes == wire.response(@records)

  outgoing.response(@records)
}

pub fn Identity.goodbye(self) -> Datagram {
  claim result.bytes == @goodbye_bytes()

  outgoing.response(@records.map(record => Record { ..record, ttl: 0 }))
}

// Compares our records with a rival's, at the first name of ours where they differ (R12).
pub fn Identity.contest(self, rival_records: [Record]) -> Outcome {
  claim (result is :lose) == @loses_to(rival_records)

  at_host = @contest_name(@host_name, rival_records)
  if at_host is :tie { @contest_name(@instance_name, rival_records) } else { at_host }
}

fn Identity.contest_name(self, name: [u8], rival_records: [Record]) -> Outcome {
  claim (result is :tie) == not @is_contested_at(name, rival_records)
  claim (result is :lose) == @loses_at(name, rival_records)

  theirs = entries_at(name, rival_records)
  if theirs.is_empty() { :tie } else { tie_break.decide(entries_at(name, @records), theirs) }
}

fn entries_at(name: [u8], records: [Record]) -> List<Entry> {
  claim result == claims_on(name, records)

  records
    .filter(record => dns.names_match(record.name, name))
    .map(record => (record.record_type, record.data))
}

// When two hosts with one label read each other's probes, exactly one loses. If their records are
// the same, as when a host hears its own probe, neither does.
pub proof fn exactly_one_loses(a: Identity, b: Identity) {
  require a.label == b.label
  claim incoming.parse(a.probe().bytes) is :query(from_a)
    and incoming.parse(b.probe().bytes) is :query(from_b)
    and if a.records == b.records {
      not a.loses_to(from_b.authority) and not b.loses_to(from_a.authority)
    } else {
      a.loses_to(from_b.authority) != b.loses_to(from_a.authority)
    }

  probe_reads_back(a)
  probe_reads_back(b)
  one_set_is_earlier(a, b)
}

// Whether a record in a response shows that another host uses one of these names (R13).
pub fn Identity.conflicts_with(self, record: Record, is_live: Bool) -> Bool {
  claim result == @is_conflict(record, is_live)

  // A device that hears its own announcement doesn't give up its name.
  claim if @records.has(record) { not result }

  ours = @unique_records()
  record.ttl > 0
    and ours.any(
      own => (not is_live or own.record_type == record.record_type)
        and dns.names_match(own.name, record.name)
    )
    and not ours.any(own => own.matches(record))
}

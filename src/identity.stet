// The names and records that a device has under one label (R1, R17), and their packets.
//
// A goodbye is a packet of ours, for a removal or a rename. When another host sends our PTR with
// TTL 0, that's a withdrawal.
part rules/identity, proofs/identity

import ./dns { Name, Question, Record }
import ./equipment { Equipment }
import ./incoming
import ./outgoing { Datagram }
import ./tie_break { Entry, Outcome }
import ./wire

const service_name = dns.name_of("_tank._tcp.local")
const domain_name = dns.name_of("local")
const long_ttl: u32 = 4500
const short_ttl: u32 = 120

// An NSEC's data ends in a bitmap of the types that its name has.
const srv_and_txt_bitmap: List<u8> = [0x00, 0x05, 0x00, 0x00, 0x80, 0x00, 0x40]
const address_bitmap: List<u8> = [0x00, 0x01, 0x40]

pub type Identity {
  pub readonly label: Text,
  pub readonly instance_name: Name,
  pub readonly host_name: Name,
  pub readonly records: [Record; 6],  // PTR, SRV, TXT, A, the instance's NSEC and the host's
}
  claim 1 <= @label.size <= 63
  claim @instance_name == [u8(@label.size)] + @label + tank_tcp_local()
  claim @host_name == [u8(@label.size)] + @label + local()
  claim is_row(@ptr(), 12, tank_tcp_local(), 4500) and @ptr().data == @instance_name
  claim is_row(@srv(), 33, @instance_name, 120)
    and @srv().data.size >= 6
    and @srv().data[6..] == @host_name
  claim is_row(@txt(), 16, @instance_name, 4500) and @txt().data.size <= 11
  claim is_row(@address(), 1, @host_name, 120) and @address().data.size == 4
  claim is_row(@instance_nsec(), 47, @instance_name, 120)
    and @instance_nsec().data == @instance_name + [0x00, 0x05, 0x00, 0x00, 0x80, 0x00, 0x40]
  claim is_row(@host_nsec(), 47, @host_name, 120)
    and @host_nsec().data == @host_name + [0x00, 0x01, 0x40]
  claim every record in @records { wire.is_record(record) and wire.record_size(record) <= 200 }

  // A negative answer never denies a type of record that the device has at that name.
  claim every negative in @nsecs() {
    every own in @r1_records() {
      if dns.is_same_name(own.name, negative.name) { lists_type(negative, own.record_type) }
    }
  }

pub fn Identity.new(equipment: Equipment, label: Str) -> Identity {
  proved require 1 <= label.size <= 63
  claim result.label == label and result.describes(equipment)

  instance_name = dns.with_length(label) + service_name
  host_name = dns.with_length(label) + domain_name
  location = concat([[0, 0, 0, 0], equipment.port.be_bytes(), host_name])
  description = dns.with_length("kind={equipment.kind.name}")
  records = [
    Record { name: service_name, record_type: dns.type_ptr, ttl: long_ttl, data: instance_name },
    Record { name: instance_name, record_type: dns.type_srv, ttl: short_ttl, data: location },
    Record { name: instance_name, record_type: dns.type_txt, ttl: long_ttl, data: description },
    Record {
      name: host_name,
      record_type: dns.type_a,
      ttl: short_ttl,
      data: copy equipment.address[..],
    },
    nsec(instance_name, srv_and_txt_bitmap),
    nsec(host_name, address_bitmap),
  ]
  Identity { label, instance_name, host_name, records }
}

fn nsec(name: Name, bitmap: [u8]) -> Record {
  Record { name, record_type: dns.type_nsec, ttl: short_ttl, data: name + bitmap }
}

// The code picks records out by these three. The claims have their own terms, in rules/identity.
fn Identity.ptr_record(self) -> read Record { @records[0] }

// R1's four records, which come before the NSECs.
pub fn Identity.announced_records(self) -> [Record] { @records[..4] }

// Those at the device's own two names. The PTR's name is shared by every device.
fn Identity.unique_records(self) -> [Record] { @records[1..4] }

pub fn Identity.probe(self) -> Datagram {
  claim result.bytes == @probe_bytes()
  claim wire.has_probe(result.bytes, @questions(), @probed_records())

  questions = [
    Question { name: @instance_name, record_type: dns.type_any, wants_unicast: true },
    Question { name: @host_name, record_type: dns.type_any, wants_unicast: true },
  ]
  outgoing.probe(questions, @unique_records())
}

pub fn Identity.announcement(self) -> Datagram {
  claim result.bytes == wire.response(@r1_records(), [])

  outgoing.response(@announced_records())
}

// The goodbye of a device that's removed (R15).
pub fn Identity.removal_goodbye(self) -> Datagram {
  claim result.bytes == @removal_goodbye_bytes()

  outgoing.response(@announced_records().map(record => Record { ..record, ttl: 0 }))
}

// The goodbye to a label that's lost. The other records' names are now the rival's (R20).
pub fn Identity.rename_goodbye(self) -> Datagram {
  claim result.bytes == @rename_goodbye_bytes()

  outgoing.response([Record { ..@ptr_record(), ttl: 0 }])
}

// Whether a question selects this record of the device's (R8). An NSEC answers the questions at its
// name that no other record does.
pub fn Identity.selects(self, asked: Question, record: Record) -> Bool {
  claim if @records.has(record) { result == @is_selected(record, asked) }

  // An NSEC denies the type that it's sent in answer to.
  claim if result and @nsecs().has(record) { not lists_type(record, asked.record_type) }

  if record.record_type != dns.type_nsec { return asked.selects(record) }
  asked.record_type != dns.type_any
    and dns.names_match(asked.name, record.name)
    and not @unique_records().any(own => asked.selects(own))
}

// Whether one of the device's answers brings this record of its as an additional one (R18).
pub fn Identity.brings(self, answer: Record, record: Record) -> Bool {
  claim if @records.has(answer) and @records.has(record) {
    result == @brought_by(answer).has(record)
  }

  is_host_nsec = record.record_type == dns.type_nsec and record.name == @host_name
  match answer.record_type {
    dns.type_ptr => is_host_nsec or record.record_type is dns.type_srv | dns.type_txt | dns.type_a
    dns.type_srv => is_host_nsec or record.record_type == dns.type_a
    dns.type_a => is_host_nsec
    else => false
  }
}

// Compares our records with a rival's, at the first name of ours where they differ (R12).
pub fn Identity.contest(self, rival_records: [Record]) -> Outcome {
  claim (result is :lose) == @loses_to(rival_records)

  at_host = @contest_name(@host_name, rival_records)
  if at_host is :tie { @contest_name(@instance_name, rival_records) } else { at_host }
}

fn Identity.contest_name(self, name: [u8], rival_records: [Record]) -> Outcome {
  claim (result is :tie) == not @is_contested_at(name, rival_records)
  claim (result is :lose) == @loses_at(name, rival_records)

  theirs = entries_at(name, rival_records)
  if theirs.is_empty() { return :tie }
  tie_break.decide(entries_at(name, @announced_records()), theirs)
}

fn entries_at(name: [u8], records: [Record]) -> List<Entry> {
  claim result == claims_on(name, records)

  records
    .filter(record => dns.names_match(record.name, name))
    .map(record => (record.record_type, record.data))
}

// When two hosts with one label read each other's probes, exactly one loses. If their records are
// the same, as when a host hears its own probe, neither does.
pub proof fn exactly_one_loses(a: Identity, b: Identity) {
  require a.label == b.label
  claim incoming.parse(a.probe().bytes) is :query(from_a)
    and incoming.parse(b.probe().bytes) is :query(from_b)
    and if a.records == b.records {
      not a.loses_to(from_b.authority) and not b.loses_to(from_a.authority)
    } else {
      a.loses_to(from_b.authority) != b.loses_to(from_a.authority)
    }

  probe_reads_back(a)
  probe_reads_back(b)
  one_set_is_earlier(a, b)
}

// Whether a record in a response shows that another host uses one of these names (R13).
pub fn Identity.conflicts_with(self, record: Record, is_live: Bool) -> Bool {
  claim result == @is_conflict(record, is_live)

  // A device that hears its own announcement or answers doesn't give up its name.
  claim if @records.has(record) { not result }

  record.ttl > 0
    and @unique_records().any(
      own => (not is_live or own.record_type == record.record_type)
        and dns.names_match(own.name, record.name)
    )
    and not @records.any(own => own.matches(record))
}

// Whether a record in a response withdraws this PTR, which any host with the same label shares
// (R19).
pub fn Identity.is_withdrawal(self, record: Record) -> Bool {
  record.ttl == 0 and @ptr_record().matches(record)
}

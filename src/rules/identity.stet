// The specification's rules for a device's records, in the terms that its claims use.
part of identity

spec fn local() -> [u8] { [5] + "local" + [0] }

spec fn tank_tcp_local() -> [u8] { [5] + "_tank" + [4] + "_tcp" + local() }

// The records, in the order of R1's and R17's tables.
pub spec fn Identity.ptr(self) -> Record { @records[0] }
spec fn Identity.srv(self) -> Record { @records[1] }
spec fn Identity.txt(self) -> Record { @records[2] }
spec fn Identity.address(self) -> Record { @records[3] }
spec fn Identity.instance_nsec(self) -> Record { @records[4] }
spec fn Identity.host_nsec(self) -> Record { @records[5] }

pub spec fn Identity.r1_records(self) -> [Record] { [@ptr(), @srv(), @txt(), @address()] }
pub spec fn Identity.probed_records(self) -> [Record] { [@srv(), @txt(), @address()] }
spec fn Identity.nsecs(self) -> [Record] { [@instance_nsec(), @host_nsec()] }

// A row of R1's or R17's table, apart from its data.
spec fn is_row(record: Record, record_type: u16, name: [u8], ttl: u32) -> Bool {
  record.record_type == record_type and record.name == name and record.ttl == ttl
}

// Whether the records give this equipment's port, kind and address.
pub spec fn Identity.describes(self, equipment: Equipment) -> Bool {
  @srv().data[..6] == [0, 0, 0, 0] + big_endian_bytes(equipment.port, 2)
    and @txt().data
      == if equipment.kind is :probe { [10] + "kind=probe" } else { [9] + "kind=pump" }
    and @address().data == equipment.address[..]
}

// Whether an app finds this type in an NSEC's bitmap, which follows the name (RFC 4034, 4.1.2). The
// bitmap is window 0, its length, and then a bit for each type, from each byte's top bit down.
spec fn lists_type(negative: Record, record_type: Int) -> Bool {
  bitmap = negative.data.slice(negative.name.size, negative.data.size) else return false
  if bitmap.size < 2 or bitmap[0] != 0 or bitmap[1] != bitmap.size - 2 { return false }
  bits = bitmap[2..].get(record_type / 8) else return false
  record_type >= 0 and Int(bits) / [128, 64, 32, 16, 8, 4, 2, 1][record_type % 8] % 2 == 1
}

// The questions of a probe (R4).
pub spec fn Identity.questions(self) -> [Question] {
  [
    Question { name: @instance_name, record_type: 255, wants_unicast: true },
    Question { name: @host_name, record_type: 255, wants_unicast: true },
  ]
}

pub spec fn Identity.probe_bytes(self) -> [u8] {
  opaque
  wire.probe(@questions(), @probed_records())
}

pub spec fn Identity.removal_goodbye_bytes(self) -> [u8] {
  opaque
  wire.response(@r1_records().map(record => Record { ..record, ttl: 0 }), [])
}

pub spec fn Identity.rename_goodbye_bytes(self) -> [u8] {
  opaque
  wire.response([Record { ..@ptr(), ttl: 0 }], [])
}

// A question at an NSEC's name selects it, unless its type is 255 or an R1 record's there (R8).
pub spec fn Identity.is_selected(self, record: Record, asked: Question) -> Bool {
  opaque
  if record == @instance_nsec() {
    dns.is_same_name(asked.name, @instance_name) and asked.record_type is not 255 | 33 | 16
  } else if record == @host_nsec() {
    dns.is_same_name(asked.name, @host_name) and asked.record_type is not 255 | 1
  } else {
    dns.is_asked_for(record, asked)
  }
}

// R18's table.
pub spec fn Identity.brought_by(self, answer: Record) -> [Record] {
  opaque
  if answer == @ptr() { return [@srv(), @txt(), @address(), @host_nsec()] }
  if answer == @srv() { return [@address(), @host_nsec()] }
  if answer == @address() { [@host_nsec()] } else { [] }
}

// The host name decides, and the instance name only if the rival ties there or is silent (R12).
pub spec fn Identity.loses_to(self, rival_records: [Record]) -> Bool {
  opaque
  if @is_contested_at(@host_name, rival_records) {
    @loses_at(@host_name, rival_records)
  } else {
    @loses_at(@instance_name, rival_records)
  }
}

spec fn Identity.is_contested_at(self, name: [u8], rival_records: [Record]) -> Bool {
  theirs = claims_on(name, rival_records)
  not theirs.is_empty() and claims_on(name, @r1_records()).sorted() != theirs.sorted()
}

spec fn Identity.loses_at(self, name: [u8], rival_records: [Record]) -> Bool {
  tie_break.is_earlier_list(
    claims_on(name, @r1_records()).sorted(),
    claims_on(name, rival_records).sorted(),
  )
}

spec fn claims_on(name: [u8], records: [Record]) -> [Entry] {
  records
    .filter(record => dns.is_same_name(record.name, name))
    .map(record => (record.record_type, record.data))
}

// What a record in a response has to be to conflict with the device (R13).
pub spec fn Identity.is_conflict(self, record: Record, is_live: Bool) -> Bool {
  opaque
  at_instance = dns.is_same_name(@instance_name, record.name)
  at_host = dns.is_same_name(@host_name, record.name)
  has_our_type =
    (at_instance and record.record_type is 33 | 16) or (at_host and record.record_type == 1)
  record.ttl > 0
    and (at_instance or at_host)
    and (has_our_type or not is_live)
    and every own in @records { not dns.is_same_record(own, record) }
}

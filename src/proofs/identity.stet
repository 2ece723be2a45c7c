// The lemmas behind exactly_one_loses, and that no two records are the same.
part of identity

proof fn probe_reads_back(own: Identity) {
  claim incoming.parse(own.probe().bytes) is :query(query) and query.authority == own.records[1..4]
}

proof fn one_set_is_earlier(a: Identity, b: Identity) {
  require a.label == b.label
  claim if a.records == b.records {
    not a.loses_to(b.records[1..4]) and not b.loses_to(a.records[1..4])
  } else {
    a.loses_to(b.records[1..4]) != b.loses_to(a.records[1..4])
  }

  own_claims(a)
  own_claims(b)
  tie_break.one_is_earlier([(1, a.records[3].data)], [(1, b.records[3].data)], 0)
  tie_break.one_is_earlier(service_claims(a), service_claims(b), 0)
}

spec fn service_claims(own: Identity) -> [Entry] {
  [(16, own.records[2].data), (33, own.records[1].data)]
}

// A probe has the same claims on both names as its sender's R1 records have.
proof fn own_claims(own: Identity) {
  claim claims_on(own.host_name, own.records[1..4]) == claims_on(own.host_name, own.records[..4])
  claim claims_on(own.instance_name, own.records[1..4])
    == claims_on(own.instance_name, own.records[..4])
  claim claims_on(own.host_name, own.records[..4]).sorted() == [(1, own.records[3].data)]
  claim claims_on(own.instance_name, own.records[..4]).sorted() == service_claims(own)
}

pub proof fn records_differ(own: Identity, record: Record) {
  claim dns.copies_of(record, own.records) <= 1
}

// Every record has its device's label, at the start of its name or else of a PTR's data.
pub proof fn no_record_is_shared(a: Identity, b: Identity, record: Record) {
  require a.label != b.label, dns.has_no_capitals(a.label), dns.has_no_capitals(b.label)
  claim dns.copies_of(record, a.records) == 0 or dns.copies_of(record, b.records) == 0

  if dns.copies_of(record, a.records) > 0 and dns.copies_of(record, b.records) > 0 {
    // The record would then begin with both labels.
    label_is_in(a, record)
    label_is_in(b, record)  // So the labels would be the same.
  }
}

proof fn label_is_in(own: Identity, record: Record) {
  require dns.copies_of(record, own.records) > 0
  claim begins_with_label(
    if record.record_type == 12 { record.data } else { record.name },
    own.label,
  )

  prove every each in own.records {
    if dns.is_same_record(each, record) {
      begins_with_label(if record.record_type == 12 { record.data } else { record.name }, own.label)
    }
  }
}

spec fn begins_with_label(name: [u8], label: [u8]) -> Bool {
  name.size > label.size
    and name[0] == label.size
    and dns.is_same_name(label, name[1..1 + label.size])
}

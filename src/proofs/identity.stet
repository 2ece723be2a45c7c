// The lemmas behind exactly_one_loses, and that no two records are the same.
part of identity

proof fn probe_reads_back(own: Identity) {
  claim incoming.parse(own.probe().bytes) is :query(query)
    and query.authority == own.probed_records()
}

proof fn one_set_is_earlier(a: Identity, b: Identity) {
  require a.label == b.label
  claim if a.records == b.records {
    not a.loses_to(b.probed_records()) and not b.loses_to(a.probed_records())
  } else {
    a.loses_to(b.probed_records()) != b.loses_to(a.probed_records())
  }

  own_claims(a)
  own_claims(b)
  tie_break.one_is_earlier([(1, a.address().data)], [(1, b.address().data)], 0)
  tie_break.one_is_earlier(service_claims(a), service_claims(b), 0)
}

spec fn service_claims(own: Identity) -> [Entry] { [(16, own.txt().data), (33, own.srv().data)] }

// A probe has the same claims on both names as its sender's R1 records have.
proof fn own_claims(own: Identity) {
  claim claims_on(own.host_name, own.probed_records()) == claims_on(own.host_name, own.r1_records())
  claim claims_on(own.instance_name, own.probed_records())
    == claims_on(own.instance_name, own.r1_records())
  claim claims_on(own.host_name, own.r1_records()).sorted() == [(1, own.address().data)]
  claim claims_on(own.instance_name, own.r1_records()).sorted() == service_claims(own)
}

pub proof fn records_differ(own: Identity, record: Record) {
  claim dns.copies_of(record, own.records) <= 1
}

// Every record has its device's label, at the start of its name or else of a PTR's data.
pub proof fn no_record_is_shared(a: Identity, b: Identity, record: Record) {
  require a.label != b.label, dns.has_no_capitals(a.label), dns.has_no_capitals(b.label)
  claim dns.copies_of(record, a.records) == 0 or dns.copies_of(record, b.records) == 0

  if dns.copies_of(record, a.records) > 0 and dns.copies_of(record, b.records) > 0 {
    // The record would then begin with both labels.
    label_is_in(a, record)
    label_is_in(b, record)  // So the labels would be the same.
  }
}

proof fn label_is_in(own: Identity, record: Record) {
  require dns.copies_of(record, own.records) > 0
  claim begins_with_label(
    if record.record_type == 12 { record.data } else { record.name },
    own.label,
  )
}

spec fn begins_with_label(name: [u8], label: [u8]) -> Bool {
  name.size > label.size
    and name[0] == label.size
    and dns.is_same_name(label, name[1..1 + label.size])
}

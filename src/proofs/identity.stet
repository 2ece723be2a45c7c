// The lemmas behind exactly_one_loses.
part of identity

proof fn probe_reads_back(own: Identity) {
  claim incoming.parse(own.probe().bytes) is :query(query) and query.authority == own.records[1..4]
}

proof fn one_set_is_earlier(a: Identity, b: Identity) {
  require a.label == b.label
  claim if a.records == b.records {
    not a.loses_to(b.records[1..4]) and not b.loses_to(a.records[1..4])
  } else {
    a.loses_to(b.records[1..4]) != b.loses_to(a.records[1..4])
  }

  own_claims(a)
  own_claims(b)
  tie_break.one_is_earlier([(1, a.records[3].data)], [(1, b.records[3].data)], 0)
  tie_break.one_is_earlier(service_claims(a), service_claims(b), 0)
}

spec fn service_claims(own: Identity) -> [Entry] {
  [(16, own.records[2].data), (33, own.records[1].data)]
}

// A probe has the same claims on both names as its sender's R1 records have.
proof fn own_claims(own: Identity) {
  claim claims_on(own.host_name, own.records[1..4]) == claims_on(own.host_name, own.records[..4])
  claim claims_on(own.instance_name, own.records[1..4])
    == claims_on(own.instance_name, own.records[..4])
  claim claims_on(own.host_name, own.records[..4]).sorted() == [(1, own.records[3].data)]
  claim claims_on(own.instance_name, own.records[..4]).sorted() == service_claims(own)
}

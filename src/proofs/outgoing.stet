// The lemma about the size of a response.
part of outgoing

proof fn sizes_add_up(batch: [Bundle]) {
  claim batch.flat_map(bundle => bundle.answers).sum(wire.record_size)
      + batch.flat_map(bundle => bundle.additional).sum(wire.record_size)
    == batch.sum(bundle => bundle.size())

  if not batch.is_empty() { sizes_add_up(batch[..batch.size - 1]) }
}

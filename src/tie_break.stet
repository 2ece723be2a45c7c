// Decides between two hosts that probe for one name (R12, P1).

// A record's type and data.
pub type Entry = (u16, List<u8>)

pub type Outcome = win | lose | tie

pub fn decide(ours: [Entry], theirs: [Entry]) -> Outcome {
  claim (result is :tie) == (in_order(ours) == in_order(theirs))
  claim (result is :lose) == is_earlier_list(in_order(ours), in_order(theirs))

  compare(in_order(ours), in_order(theirs))
}

fn in_order(entries: [Entry]) -> List<Entry> {
  claim result == entries.sorted() and is_permutation(result, entries)
  claim result.sorted((a, b) => is_earlier_entry(a, b))

  prove every a in entries {
    every b in entries { (a < b) == is_earlier_entry(a, b) }
  } by {
    entry_order(a, b)
  }

  entries.sorted()
}

fn compare(ours: [Entry], theirs: [Entry]) -> Outcome {
  claim (result is :tie) == (ours == theirs)
  claim (result is :lose) == is_earlier_list(ours, theirs)
  claim (result is :win) == is_earlier_list(theirs, ours)

  for at, entry in ours {
    if at == theirs.size { return :win }
    proof entry_order(entry, theirs[at])
    if entry != theirs[at] {
      return if entry < theirs[at] { :lose } else { :win }
    }
  }

  if ours.size < theirs.size { :lose } else { :tie }
}

// Two hosts never both back off, and never both keep the name unless their records are the same.
// This covers any two lists, such as that of a rival with other software, but only at one name.
// identity.exactly_one_loses starts from the probes' bytes and covers both names, but only for two
// devices like ours.
pub proof fn exactly_one_backs_off(a: [Entry], b: [Entry]) {
  claim (decide(a, b) is :lose) == (decide(b, a) is :win)
  claim if decide(a, b) is :tie { is_permutation(a, b) }
}

// Of two different lists, exactly one is the earlier. They're known to agree before `at`.
pub proof fn one_is_earlier(a: [Entry], b: [Entry], at: Int) {
  require 0 <= at <= a.size, at <= b.size, a[..at] == b[..at]
  claim if a == b {
    not is_earlier_list(a, b)
  } else {
    is_earlier_list(a, b) != is_earlier_list(b, a)
  }

  decreases a.size - at

  if at < a.size and at < b.size {
    entry_order(a[at], b[at])
    if a[at] == b[at] { one_is_earlier(a, b, at + 1) }
  }
}

// The first difference decides, and a list that runs out before one is the earlier.
pub spec fn is_earlier_list(a: [Entry], b: [Entry]) -> Bool {
  any at in 0..b.size {
    at <= a.size and a[..at] == b[..at] and (at == a.size or is_earlier_entry(a[at], b[at]))
  }
}

spec fn is_earlier_entry(a: Entry, b: Entry) -> Bool {
  a.0 < b.0 or (a.0 == b.0 and is_earlier_data(a.1, b.1))
}

spec fn is_earlier_data(a: [u8], b: [u8]) -> Bool {
  any at in 0..b.size {
    at <= a.size and a[..at] == b[..at] and (at == a.size or a[at] < b[at])
  }
}

proof fn entry_order(a: Entry, b: Entry) {
  claim (a < b) == is_earlier_entry(a, b)

  data_order(a.1, b.1, 0)
}

proof fn data_order(a: [u8], b: [u8], at: Int) {
  require 0 <= at <= a.size, at <= b.size, a[..at] == b[..at]
  claim a.less(b) == is_earlier_data(a, b)
  decreases a.size - at

  if at < a.size and at < b.size and a[at] == b[at] {
    data_order(a, b, at + 1)
  } else {
    less_past(a, b, at)
  }
}

// Shows that two stamps are the same just if they're for the same values at the same address, or
// the digest collides.

part of stamp

pub proof fn same_values_have_one_stamp(address: Address, a: Snapshot, b: Snapshot) {
  claim if stamp_of(address, a) returns first and stamp_of(address, b) returns second {
    if a == b { first == second }
  }

  has_one_order(a, b)
}

pub proof fn stamps_tell_pages_apart(a: Address, of_a: Snapshot, b: Address, of_b: Snapshot) {
  claim if stamp_of(a, of_a) returns first
      and stamp_of(b, of_b) returns second
      and is_readable(stamped_text(a, of_a)) returns _ {
    (first == second)
      == ((a == b and of_a == of_b) or is_collision(stamped_text(a, of_a), stamped_text(b, of_b)))
  }

  texts_tell_pages_apart(a, of_a, b, of_b)
}

proof fn texts_tell_pages_apart(a: Address, of_a: Snapshot, b: Address, of_b: Snapshot) {
  claim if stamped_text(a, of_a) returns first
      and stamped_text(b, of_b) returns second
      and is_readable(first) returns _ {
    (first == second) == (a == b and of_a == of_b)
  }

  has_one_order(of_a, of_b)
}

proof fn has_one_order(a: Snapshot, b: Snapshot) {
  claim if in_order(a) returns first and in_order(b) returns second {
    (first == second) == (a == b)
  }

  if in_order(a) returns first and in_order(b) returns second and a == b {
    prove every entry in first { second.has(entry) }
    prove every entry in second { first.has(entry) }
    same_members_sorted(first, second, (x, y) => x.0 < y.0)
  }
}

proof fn can_be_sorted(values: [(Address, Value)]) {
  claim is_strict_weak_order(values, (a, b) => a.0 < b.0)
}

// The laws that equal bags list alike, and that any total order is accepted.

part of proved

// Listing a bag gives away nothing about how it was built.
pub proof fn equal_bags_list_alike<T: Key + Ordered + Copy + Owned>(a: Bag<T>, b: Bag<T>) {
  require a == b
  claim a.entries() == b.entries()

  // Each list has all of the other's entries, and both are sorted.
  entries_are_shared(a, b, a.entries(), b.entries())
  entries_are_shared(b, a, b.entries(), a.entries())  // The same, the other way around.
  same_members_sorted(a.entries(), b.entries(), (x, y) => x.element < y.element)
}

// Nor does asking for the most common.
pub proof fn equal_bags_rank_alike<T: Key + Ordered + Copy + Owned>(
  a: Bag<T>,
  b: Bag<T>,
  limit: Int,
) {
  require a == b, limit >= 0
  claim a.most_common(limit) == b.most_common(limit)

  only_one_top(a, b, limit, a.most_common(limit), b.most_common(limit), (x, y) => x < y)
}

// Even with a faulty ordering, I never get two different answers from equal bags, unless it isn't
// transitive and the answers have over 16 places.
//
// This says 16 because that's what README.md promises. If it said `max_fully_checked`, lowering
// that constant would break the promise, and the law would still be proved.
pub proof fn equal_bags_never_disagree<T: Key + Copy + Owned>(
  a: Bag<T>,
  b: Bag<T>,
  limit: Int,
  before: fn(T, T) -> Bool,
) {
  require a == b, limit <= 16 or a.hides_no_circle(before)
  claim if a.most_common_with(limit, before) returns of_a
      and b.most_common_with(limit, before) returns of_b {
    of_a == of_b
  }

  if a.most_common_with(limit, before) returns of_a
      and b.most_common_with(limit, before) returns of_b {
    prove every element: T { a.count(element) == b.count(element) }
    only_one_top(a, b, limit, of_a, of_b, before)
  }
}

// The `_with` calls accept a total order for any bag, and follow it exactly.
pub proof fn total_order_suits_every_bag<T: Key + Copy + Owned>(
  a: Bag<T>,
  before: fn(T, T) -> Bool,
) {
  claim if is_total_order(before) { a.is_ordered_by(before) and a.hides_no_circle(before) }
}

fn use_listing_laws<T: Key + Ordered + Copy + Owned>(a: Bag<T>) {
  // No proof needs these steps, but without them the laws would only be proved for Int.
  proof {
    equal_bags_list_alike(a, a)
    equal_bags_rank_alike(a, a, 1)
  }
}

fn use_ordering_laws<T: Key + Copy + Owned>(a: Bag<T>, before: fn(T, T) -> Bool) {
  // These steps are only here to have the laws proved for this ordering.
  proof {
    equal_bags_never_disagree(a, a, 1, before)
    total_order_suits_every_bag(a, before)
  }
}

// The rest are helpers for the laws above.

proof fn entries_are_shared<T: Key + Copy + Owned>(
  a: Bag<T>,
  b: Bag<T>,
  of_a: [Entry<T>],
  of_b: [Entry<T>],
) {
  require every element: T { a.count(element) == b.count(element) }
  require a.has_each_entry_once(of_a), b.has_each_entry_once(of_b), b.has_none_missing_from(of_b)
  claim every entry in of_a { of_b.has(entry) }
}

proof fn only_one_top<T: Key + Copy + Owned>(
  a: Bag<T>,
  b: Bag<T>,
  limit: Int,
  of_a: [Entry<T>],
  of_b: [Entry<T>],
  before: fn(T, T) -> Bool,
) {
  require a == b, a.has_top(limit, of_a, before), b.has_top(limit, of_b, before)
  claim of_a == of_b

  prove every element: T { a.count(element) == b.count(element) }
  prove of_a.size == of_b.size

  rankings_start_alike(a, of_a, of_b, of_a.size, before)
}

// At the first place where two rankings differed, each one's entry would rank above the other's.
proof fn rankings_start_alike<T: Key + Copy + Owned>(
  a: Bag<T>,
  one: [Entry<T>],
  other: [Entry<T>],
  size: Int,
  before: fn(T, T) -> Bool,
) {
  require a.has_each_entry_once(one), a.is_ranking(one, before), size <= one.size
  require a.has_each_entry_once(other), a.is_ranking(other, before), size <= other.size
  claim every i in 0..size { one[i] == other[i] }

  if size > 0 {
    rankings_start_alike(a, one, other, size - 1, before)
    x = one[size - 1].element
    y = other[size - 1].element
    prove x == y or a.ranks_above(x, y, before)
    prove x == y or a.ranks_above(y, x, before)
  }
}

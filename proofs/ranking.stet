// The lemmas behind the claims in listing.stet and ordering_checks.stet. They show what follows
// from checking just the neighbors in a sorted list, with no trust in the ordering or in the sort.

part of bag

// Each entry ranks above the next.
spec fn Bag.is_chain(self, entries: [Entry<T>], before: fn(T, T) -> Bool) -> Bool {
  every i in 1..entries.size {
    @ranks_above(entries[i - 1].element, entries[i].element, before)
  }
}

proof fn neighbors_settle_all<T: Exact>(items: [T], related: fn(T, T) -> Bool) {
  require every i in 1..items.size { related(items[i - 1], items[i]) }
  require every a in items {
    every b in items {
      every c in items {
        if related(a, b) and related(b, c) { related(a, c) }
      }
    }
  }

  claim every j in 0..items.size {
    every i in 0..j { related(items[i], items[j]) }
  }

  if items.size > 1 { neighbors_settle_all(items[..items.size - 1], related) }
}

proof fn reordering_keeps_shortlist<T: Key + Copy + Owned>(
  bag: Bag<T>,
  from: [Entry<T>],
  to: [Entry<T>],
  before: fn(T, T) -> Bool,
) {
  require is_permutation(to, from), bag.has_each_entry_once(from), bag.is_shortlist(from, before)
  claim bag.has_each_entry_once(to)
  claim bag.is_shortlist(to, before)
  claim if bag.has_none_missing_from(from) { bag.has_none_missing_from(to) }

  prove every element: T {
    from.any(entry => entry.element == element) == to.any(entry => entry.element == element)
  }
}

// The cutoff ranks above none of a shortlist, so a chain has to end with it. That puts all that's
// left out below the chain's last entry.
proof fn chain_has_highest_counts<T: Key + Copy + Owned>(
  bag: Bag<T>,
  entries: [Entry<T>],
  before: fn(T, T) -> Bool,
) {
  require bag.has_each_entry_once(entries),
    bag.is_shortlist(entries, before),
    bag.is_chain(entries, before)
  claim bag.has_highest_counts(entries)
}

proof fn chain_is_ranking<T: Key + Copy + Owned>(
  bag: Bag<T>,
  entries: [Entry<T>],
  before: fn(T, T) -> Bool,
) {
  require bag.has_each_entry_once(entries),
    bag.is_shortlist(entries, before),
    bag.is_chain(entries, before)
  require bag.is_transitive(before)
  claim bag.is_ranking(entries, before)

  neighbors_settle_all(entries, (a, b) => bag.ranks_above(a.element, b.element, before))
}

proof fn ranks_can_be_sorted<T: Key + Copy + Owned>(
  bag: Bag<T>,
  entries: [Entry<T>],
  before: fn(T, T) -> Bool,
) {
  require bag.has_each_entry_once(entries), bag.is_ordered_by(before)
  claim is_strict_weak_order(entries, (a, b) => outranks(a, b, before))
}

proof fn sorted_is_ranking<T: Key + Copy + Owned>(
  bag: Bag<T>,
  entries: [Entry<T>],
  before: fn(T, T) -> Bool,
) {
  require bag.has_each_entry_once(entries),
    bag.is_shortlist(entries, before),
    bag.is_ordered_by(before)
  require entries.sorted((a, b) => outranks(a, b, before))
  claim bag.is_ranking(entries, before)
}

proof fn start_of_ranking<T: Key + Copy + Owned>(
  bag: Bag<T>,
  entries: [Entry<T>],
  size: Int,
  before: fn(T, T) -> Bool,
) {
  require 0 <= size <= entries.size, bag.has_each_entry_once(entries)
  claim bag.has_each_entry_once(entries[..size])
  claim if bag.has_highest_counts(entries) { bag.has_highest_counts(entries[..size]) }
  claim if bag.is_ranking(entries, before) { bag.is_ranking(entries[..size], before) }
}

// Checks a sorted list against the user's ordering, which may be faulty, before a `_with` call
// returns it.
//
// As in listing.stet, the claims say `if`, since a `proved require` would be left to each importer.

part of bag

// An ordering didn't settle which of two different elements comes first: it put neither first, or
// both, or went in a circle. The answer would then have depended on how the bag was built.
pub data TiedElements {}

TiedElements is Shown {
  fn text(self) -> Text {
    "the ordering doesn't say which of two different elements comes first"
  }
}

// Only comparing every pair can rule out a circle in a user's ordering, and that takes quadratic
// time. So just this many of an answer's first places are compared with every other element.
pub const max_fully_checked = 16

// A user's ordering may put each of two elements before the other. That settles nothing, so it's a
// tie. This also makes `<=` mean the same as `<`.
fn precedes<T>(a: T, b: T, before: fn(T, T) -> Bool) -> Bool { before(a, b) and not before(b, a) }

// Checks that the user's ordering bears out the sorted contenders.
fn Bag.is_settled(self, ranked: [Entry<T>], before: fn(T, T) -> Bool) -> Bool {
  spec are_contenders = @has_each_entry_once(ranked)
    and @size_shows_if_complete(ranked)
    and @is_shortlist(ranked, before)

  claim if are_contenders and @is_ranking(ranked, before) { result }
  claim if are_contenders and result { @has_highest_counts(ranked) }
  claim if are_contenders and result and @hides_no_circle(before) { @is_ranking(ranked, before) }
  claim if are_contenders and result {
    @is_ranking(ranked[..min(ranked.size, max_fully_checked)], before)
  }

  prove if are_contenders and @is_ranking(ranked, before) {
    ranked.strictly_sorted((a, b) => outranks(a, b, before))
  }

  if not is_in_order(ranked, (a, b) => outranks(a, b, before)) { return false }
  proof {
    if are_contenders {
      prove @is_chain(ranked, before)
      prove every j in 0..ranked.size {
        every i in 0..min(j, max_fully_checked) {
          @ranks_above(ranked[i].element, ranked[j].element, before)
        }
      }

      chain_has_highest_counts(self, ranked, before)
      if @is_transitive(before) { chain_is_ranking(self, ranked, before) }
    }
  }

  not @leaves_out_a_rival(ranked, before)
}

// Checks a sort's work, since a sort gives no sign that its ordering was faulty. In a long list,
// this misses a circle that agrees with each pair of neighbors and leaves out the first places.
fn is_in_order<T>(items: [T], before: fn(T, T) -> Bool) -> Bool {
  claim if items.strictly_sorted(before) { result }
  claim if result {
    every i in 1..items.size { comes_first(items[i - 1], items[i], before) }
  }

  claim if result {
    every j in 0..items.size {
      every i in 0..min(j, max_fully_checked) { comes_first(items[i], items[j], before) }
    }
  }

  every j in 1..items.size {
    precedes(items[j - 1], items[j], before)
      and every i in 0..min(j - 1, max_fully_checked) { precedes(items[i], items[j], before) }
  }
}

// Says whether an element that isn't listed has as good a right to one of the first places as the
// entry that holds it.
fn Bag.leaves_out_a_rival(self, ranked: [Entry<T>], before: fn(T, T) -> Bool) -> Bool {
  claim if @has_each_entry_once(ranked)
      and @size_shows_if_complete(ranked)
      and @has_highest_counts(ranked) {
    result == not every i in 0..min(ranked.size, max_fully_checked) {
      every element: T {
        ranked.any(entry => entry.element == element)
          or @ranks_above(ranked[i].element, element, before)
      }
    }
  }

  if ranked.size == @distinct_count() { return false }
  ranked.first_items(max_fully_checked).any(leader => {
    @counts.any((element, count) => {
      count == leader.count
        and not precedes(leader.element, element, before)
        and not ranked.any(entry => entry.element == element)
    })
  })
}

// Lists a bag's elements. This is the only code that needs them to have an order.
//
// The helpers' claims say `if` where they might have a `proved require`. Each program that imports
// the package would have to prove one again for its own ordering, and often couldn't.

part of bag

pub data Entry<T> { element: T, count: Count }

// This is the usual form of a record. Without the line, Stet wouldn't let an importer print an
// entry whose element holds a text or a list.
Entry<T: Shown + Copy> is Shown {
  fn text(self) -> Text {
    var text = "Entry \{ element: "
    add_as_in_list(edit text, @element)
    text.add(", count: {@count} }")
    text
  }
}

// An ordering didn't settle which of two different elements comes first: it put neither first, or
// both, or went in a circle. The answer would then have depended on how the bag was built.
pub data TiedElements {}

TiedElements is Shown {
  fn text(self) -> Text {
    "the ordering doesn't say which of two different elements comes first"
  }
}

// Only comparing every pair can rule out a circle in a user's ordering, and that takes quadratic
// time. So just this many of an answer's first places are compared with every other element.
pub const max_fully_checked = 16

// Prints as in `{"a": 3, "b": 1}`.
Bag<T: Key + Ordered + Copy + Owned + Shown> is Shown {
  fn text(self) -> Text {
    var text = "\{"
    for at, entry in @entries() {
      if at > 0 { text.add(", ") }
      add_as_in_list(edit text, entry.element)
      text.add(": {entry.count}")
    }

    text.add("}")
    text
  }
}

// Prints as in `short of {"nut": 5}`.
Short<T: Key + Ordered + Copy + Owned + Shown> is Shown {
  fn text(self) -> Text { "short of {@shortfall}" }
}

// Prints an element as a list would, so a text or a character gets its quotes and escapes. A tuple
// prints its parts in the same way, and is used here since a list of Ascii prints as one bare text.
fn add_as_in_list<T: Shown + Copy>(edit text: Text, element: T) {
  text.add("{(element, 0)}".trim_prefix("(").trim_suffix(", 0)"))
}

// Returns each distinct element with its count, in the order of `<`.
pub fn Bag.entries<T: Key + Ordered + Copy + Owned>(self) -> List<Entry<T>> {
  claim @agrees_with(result) and @is_all_in(result) and result.size == @distinct_count()
  claim result.strictly_sorted((a, b) => a.element < b.element)

  var entries = @unordered_entries()
  entries.sort_with((a, b) => a.element < b.element)
  entries
}

// The same, in your own order. As in a sort, `before(a, b)` says whether a comes first. It has to
// be transitive, which is only checked in full for the first `max_fully_checked` places.
pub fn Bag.entries_with(self, before: fn(T, T) -> Bool) -> List<Entry<T>> fails TiedElements {
  claim if succeeds {
    @agrees_with(result) and @is_all_in(result) and result.size == @distinct_count()
  }

  claim if succeeds and @hides_no_circle(before) {
    result.strictly_sorted((a, b) => before(a.element, b.element))
  }

  // Whatever the ordering, each of the first places comes before all the later ones.
  claim if succeeds {
    every j in 0..result.size {
      every i in 0..min(j, max_fully_checked) {
        comes_first(result[i].element, result[j].element, before)
      }
    }
  }

  claim if @is_ordered_by(before) { succeeds }

  var entries = @unordered_entries()
  entries.sort_with((a, b) => before(a.element, b.element))
  if not is_in_order(entries, (a, b) => before(a.element, b.element)) { fail TiedElements {} }
  prove @agrees_with(entries)
  prove if @is_transitive(before) {
    entries.strictly_sorted((a, b) => before(a.element, b.element))
  } by {
    neighbors_settle_all(entries, (a, b) => comes_first(a.element, b.element, before))
  }

  entries
}

// Returns the `limit` most common elements, or all of them if there are fewer. The highest count
// comes first, and ties are in the order of `<`.
pub fn Bag.most_common<T: Key + Ordered + Copy + Owned>(self, limit: Int) -> List<Entry<T>>
    fails Refusal {
  claim if limit < 0 {
    fails :negative_quantity
  } else {
    succeeds and @has_top(limit, result, (a, b) => a < b)
  }

  if limit < 0 { fail :negative_quantity }
  var ranked = @contenders(limit, (a, b) => a < b)
  prove @leaves_out_only_lower(ranked, (a, b) => a < b)
  ranked.sort_with((a, b) => outranks(a, b, (x, y) => x < y))
  prove @agrees_with(ranked)
  prove @is_ranking(ranked, (a, b) => a < b)
  proof start_of_ranking(self, ranked, min(limit, ranked.size), (a, b) => a < b)
  ranked.truncate(limit)
  ranked
}

// The same, with ties in your own order.
pub fn Bag.most_common_with(self, limit: Int, before: fn(T, T) -> Bool) -> List<Entry<T>>
    fails Refusal | TiedElements {
  claim if limit < 0 { fails :negative_quantity } else { succeeds or fails TiedElements }
  claim if limit >= 0 and @is_ordered_by(before) { succeeds }

  // However faulty the ordering is, all that it can spoil is how ties are broken.
  claim if succeeds {
    result.size == min(limit, @distinct_count()) and @agrees_with(result)
  }

  claim if succeeds { @has_highest_counts(result) }
  claim if succeeds {
    @is_ranking(result[..min(result.size, max_fully_checked)], before)
  }

  claim if succeeds and @hides_no_circle(before) { @has_top(limit, result, before) }
  claim if succeeds and not result.is_empty() { @is_winner(result[0].element, before) }

  if limit < 0 { fail Refusal.negative_quantity }
  var ranked = @contenders(limit, (a, b) => precedes(a, b, before))
  spec unsorted = ranked
  ranked.sort_with((a, b) => outranks(a, b, before))
  proof {
    reordering_keeps_shortlist(self, unsorted, ranked, before)
    if @is_ordered_by(before) {
      ranks_can_be_sorted(self, unsorted, before)
      sorted_is_ranking(self, ranked, before)
    }
  }

  if not @is_settled(ranked, before) { fail TiedElements {} }
  ranked.truncate(limit)
  ranked
}

// Returns the top `limit` entries, and any that tie with the last of them, in no order. Finding
// them takes linear time, and leaves little to sort. The ordering has to be strict, since with `<=`
// the cutoff would outrank itself and whatever ties with it.
fn Bag.contenders(self, limit: Int, before: fn(T, T) -> Bool) -> List<Entry<T>> {
  require limit >= 0
  claim @includes(result) and result.size >= min(limit, @distinct_count())
  claim if is_strict(before) { @is_shortlist(result, before) }

  if limit == 0 { return [] }
  entries = @unordered_entries()
  if limit >= entries.size { return entries }

  var cutoff = sorted.smallest(entries, limit, (a, b) => outranks(a, b, before))[limit - 1]
  var leaders = entries.filter(entry => not outranks(cutoff, entry, before))
  if leaders.size != limit {
    // The ordering is faulty. That can mislead `smallest` even if it's only below the last place.
    cutoff = last_place(entries, limit, before)
    leaders = entries.filter(entry => not outranks(cutoff, entry, before))
  }

  prove @agrees_with(leaders)
  prove if is_strict(before) and leaders.has(cutoff) {
    @is_cut_off_at(cutoff.element, leaders, before)
  }

  // An ordering that's faulty higher up may still leave too few.
  if limit <= leaders.size < entries.size and leaders.has(cutoff) { leaders } else { entries }
}

// Finds the last of the top `limit` entries. It can take n log(limit) time, but no answer about two
// entries that both miss out can make it drop one that belongs.
fn last_place<T: Copy + Owned>(
  entries: [Entry<T>],
  limit: Int,
  before: fn(T, T) -> Bool,
) -> Entry<T> {
  require 0 < limit <= entries.size

  // The best so far, with the worst of them on top.
  var best = Heap.of(copy entries[..limit], (a, b) => outranks(b, a, before))
  for entry in entries[limit..] {
    worst = best.peek() else panic("the heap has `limit` entries")
    if outranks(entry, worst, before) {
      best.replace_first(entry, (a, b) => outranks(b, a, before))
    }
  }

  best.peek() else panic("the heap has `limit` entries")
}

fn outranks<T>(a: Entry<T>, b: Entry<T>, before: fn(T, T) -> Bool) -> Bool {
  if a.count != b.count { a.count > b.count } else { before(a.element, b.element) }
}

fn Bag.unordered_entries(self) -> List<Entry<T>> {
  claim @agrees_with(result) and @is_all_in(result) and result.size == @distinct_count()

  @counts.map((element, count) => Entry { element, count })
}

// A user's ordering may put each of two elements before the other. That settles nothing, so it's a
// tie. This also makes `<=` mean the same as `<`.
fn precedes<T>(a: T, b: T, before: fn(T, T) -> Bool) -> Bool { before(a, b) and not before(b, a) }

// Checks that the user's ordering bears out the sorted contenders.
fn Bag.is_settled(self, ranked: [Entry<T>], before: fn(T, T) -> Bool) -> Bool {
  spec are_contenders = @includes(ranked) and @is_shortlist(ranked, before)

  claim if are_contenders and @is_ranking(ranked, before) { result }
  claim if are_contenders and result { @has_highest_counts(ranked) }
  claim if are_contenders and result and @hides_no_circle(before) { @is_ranking(ranked, before) }
  claim if are_contenders and result {
    @is_ranking(ranked[..min(ranked.size, max_fully_checked)], before)
  }

  prove if are_contenders and @is_ranking(ranked, before) {
    ranked.strictly_sorted((a, b) => outranks(a, b, before))
  }

  if not is_in_order(ranked, (a, b) => outranks(a, b, before)) { return false }
  proof {
    if are_contenders {
      prove @is_chain(ranked, before)
      prove every j in 0..ranked.size {
        every i in 0..min(j, max_fully_checked) {
          @ranks_above(ranked[i].element, ranked[j].element, before)
        }
      }

      chain_has_highest_counts(self, ranked, before)
      if @is_transitive(before) { chain_is_ranking(self, ranked, before) }
    }
  }

  not @leaves_out_a_rival(ranked, before)
}

// Checks a sort's work, since a sort gives no sign that its ordering was faulty. In a long list,
// this misses a circle that agrees with each pair of neighbors and leaves out the first places.
fn is_in_order<T>(items: [T], before: fn(T, T) -> Bool) -> Bool {
  claim if items.strictly_sorted(before) { result }
  claim if result {
    every i in 1..items.size { comes_first(items[i - 1], items[i], before) }
  }

  claim if result {
    every j in 0..items.size {
      every i in 0..min(j, max_fully_checked) { comes_first(items[i], items[j], before) }
    }
  }

  every j in 1..items.size {
    precedes(items[j - 1], items[j], before)
      and every i in 0..min(j - 1, max_fully_checked) { precedes(items[i], items[j], before) }
  }
}

// Says whether an element that isn't listed has as good a right to one of the first places as the
// entry that holds it.
fn Bag.leaves_out_a_rival(self, ranked: [Entry<T>], before: fn(T, T) -> Bool) -> Bool {
  claim if @includes(ranked) and @has_highest_counts(ranked) {
    result == not every i in 0..min(ranked.size, max_fully_checked) {
      every element: T {
        ranked.any(entry => entry.element == element)
          or @ranks_above(ranked[i].element, element, before)
      }
    }
  }

  if ranked.size == @distinct_count() { return false }
  ranked.first_items(max_fully_checked).any(leader => {
    @counts.any((element, count) => {
      count == leader.count
        and not precedes(leader.element, element, before)
        and not ranked.any(entry => entry.element == element)
    })
  })
}

// Each entry has the bag's count for its element, and no element is listed twice.
pub spec fn Bag.agrees_with(self, entries: [Entry<T>]) -> Bool {
  (every entry in entries { entry.count == @count(entry.element) }) and every j in 0..entries.size {
    every i in 0..j { entries[i].element != entries[j].element }
  }
}

// No element of the bag is missing from the entries.
pub spec fn Bag.is_all_in(self, entries: [Entry<T>]) -> Bool {
  every element: T {
    if @count(element) > 0 {
      any entry in entries { entry.element == element }
    }
  }
}

// The entries are some of the bag's own, or all of them if there are as many.
spec fn Bag.includes(self, entries: [Entry<T>]) -> Bool {
  @agrees_with(entries)
    and entries.size <= @distinct_count()
    and if entries.size == @distinct_count() { @is_all_in(entries) }
}

// The ordering never puts each of two elements before the other, or one before itself.
spec fn is_strict<T: Key>(before: fn(T, T) -> Bool) -> Bool {
  every a: T {
    every b: T { not (before(a, b) and before(b, a)) }
  }
}

// Of any two different elements, exactly one comes first, and the order never goes in a circle.
pub spec fn is_total_order<T: Key>(before: fn(T, T) -> Bool) -> Bool {
  every a: T {
    every b: T {
      (if a == b { not before(a, b) } else { before(a, b) != before(b, a) }) and every c: T {
        if before(a, b) and before(b, c) { before(a, c) }
      }
    }
  }
}

// The same, for just the elements that the bag holds.
pub spec fn Bag.is_ordered_by(self, before: fn(T, T) -> Bool) -> Bool {
  @is_transitive(before) and every a: T {
    every b: T {
      if @count(a) > 0 and @count(b) > 0 {
        if a == b { not before(a, b) } else { before(a, b) != before(b, a) }
      }
    }
  }
}

// The ordering puts a before b, and doesn't also say the opposite.
pub spec fn comes_first<T: Exact>(a: T, b: T, before: fn(T, T) -> Bool) -> Bool {
  before(a, b) and not before(b, a)
}

// Among the bag's elements, if a comes before b and b before c, then a comes before c.
pub spec fn Bag.is_transitive(self, before: fn(T, T) -> Bool) -> Bool {
  every a: T {
    every b: T {
      every c: T {
        if @count(a) > 0 and @count(b) > 0 and @count(c) > 0 {
          if comes_first(a, b, before) and comes_first(b, c, before) { comes_first(a, c, before) }
        }
      }
    }
  }
}

// Either the ordering is transitive, or the bag is small enough to check every pair that matters.
pub spec fn Bag.hides_no_circle(self, before: fn(T, T) -> Bool) -> Bool {
  @distinct_count() <= max_fully_checked or @is_transitive(before)
}

// The counts never rise, and no element that's left out is more common than one that's listed.
pub spec fn Bag.has_highest_counts(self, entries: [Entry<T>]) -> Bool {
  entries.sorted((a, b) => a.count > b.count) and every element: T {
    entries.any(entry => entry.element == element)
      or entries.all(entry => entry.count >= @count(element))
  }
}

// The element ranks above every other.
pub spec fn Bag.is_winner(self, element: T, before: fn(T, T) -> Bool) -> Bool {
  every other: T { other == element or @ranks_above(element, other, before) }
}

// The entries are none of the bag, or all of it, or all down to one of them.
spec fn Bag.is_shortlist(self, entries: [Entry<T>], before: fn(T, T) -> Bool) -> Bool {
  entries.size == 0
    or @is_all_in(entries)
    or any cutoff in entries { @is_cut_off_at(cutoff.element, entries, before) }
}

// The entries leave out just those of the bag's elements that rank below the cutoff.
spec fn Bag.is_cut_off_at(self, cutoff: T, entries: [Entry<T>], before: fn(T, T) -> Bool) -> Bool {
  every element: T {
    entries.any(entry => entry.element == element) != @ranks_above(cutoff, element, before)
  }
}

// The entries are the bag's `limit` most common elements.
pub spec fn Bag.has_top(self, limit: Int, entries: [Entry<T>], before: fn(T, T) -> Bool) -> Bool {
  entries.size == min(limit, @distinct_count())
    and @agrees_with(entries)
    and @is_ranking(entries, before)
}

// Each entry ranks above all the later ones, and above every element that's left out.
pub spec fn Bag.is_ranking(self, entries: [Entry<T>], before: fn(T, T) -> Bool) -> Bool {
  entries.strictly_sorted((a, b) => @ranks_above(a.element, b.element, before))
    and @leaves_out_only_lower(entries, before)
}

pub spec fn Bag.leaves_out_only_lower(self, entries: [Entry<T>], before: fn(T, T) -> Bool) -> Bool {
  every element: T {
    entries.any(entry => entry.element == element)
      or entries.all(entry => @ranks_above(entry.element, element, before))
  }
}

pub spec fn Bag.ranks_above(self, a: T, b: T, before: fn(T, T) -> Bool) -> Bool {
  @count(a) > @count(b) or (@count(a) == @count(b) and comes_first(a, b, before))
}

// Lists a bag's elements, in their order or from the most common down.
//
// The helpers' claims say `if` where they might have a `proved require`. Each program that imports
// the package would have to prove one again for its own ordering, and often couldn't.

part of bag

pub data Entry<T> { element: T, count: Count }

// Returns each distinct element with its count, in the order of `<`.
pub fn Bag.entries<T: Key + Ordered + Copy + Owned>(self) -> List<Entry<T>> {
  claim @is_fully_listed_by(result)
  claim result.strictly_sorted((a, b) => a.element < b.element)

  var entries = @unordered_entries()
  entries.sort_with((a, b) => a.element < b.element)
  entries
}

// The same, in your own order. As in a sort, `before(a, b)` says whether a comes first. It has to
// be transitive, which is only checked in full for the first `max_fully_checked` places.
pub fn Bag.entries_with(self, before: fn(T, T) -> Bool) -> List<Entry<T>> fails TiedElements {
  claim if succeeds { @is_fully_listed_by(result) }
  claim if succeeds and @hides_no_circle(before) {
    result.strictly_sorted((a, b) => before(a.element, b.element))
  }

  // Whatever the ordering, each of the first places comes before all the later ones.
  claim if succeeds {
    every j in 0..result.size {
      every i in 0..min(j, max_fully_checked) {
        comes_first(result[i].element, result[j].element, before)
      }
    }
  }

  claim if @is_ordered_by(before) { succeeds }

  var entries = @unordered_entries()
  entries.sort_with((a, b) => before(a.element, b.element))
  if not is_in_order(entries, (a, b) => before(a.element, b.element)) { fail TiedElements {} }
  prove @has_each_entry_once(entries)
  prove if @is_transitive(before) {
    entries.strictly_sorted((a, b) => before(a.element, b.element))
  } by {
    neighbors_settle_all(entries, (a, b) => comes_first(a.element, b.element, before))
  }

  entries
}

// Returns the `limit` most common elements, or all of them if there are fewer. The highest count
// comes first, and ties are in the order of `<`.
pub fn Bag.most_common<T: Key + Ordered + Copy + Owned>(self, limit: Int) -> List<Entry<T>>
    fails Refusal {
  claim if limit < 0 {
    fails :negative_quantity
  } else {
    succeeds and @has_top(limit, result, (a, b) => a < b)
  }

  if limit < 0 { fail :negative_quantity }
  var ranked = @contenders(limit, (a, b) => a < b)
  prove @leaves_out_only_lower(ranked, (a, b) => a < b)
  ranked.sort_with((a, b) => outranks(a, b, (x, y) => x < y))
  prove @has_each_entry_once(ranked)
  prove @is_ranking(ranked, (a, b) => a < b)
  proof start_of_ranking(self, ranked, min(limit, ranked.size), (a, b) => a < b)
  ranked.truncate(limit)
  ranked
}

// The same, with ties in your own order.
pub fn Bag.most_common_with(self, limit: Int, before: fn(T, T) -> Bool) -> List<Entry<T>>
    fails Refusal | TiedElements {
  claim if limit < 0 { fails :negative_quantity } else { succeeds or fails TiedElements }
  claim if limit >= 0 and @is_ordered_by(before) { succeeds }

  // However faulty the ordering is, all that it can spoil is how ties are broken.
  claim if succeeds {
    result.size == min(limit, @distinct_count()) and @has_each_entry_once(result)
  }

  claim if succeeds { @has_highest_counts(result) }
  claim if succeeds {
    @is_ranking(result[..min(result.size, max_fully_checked)], before)
  }

  claim if succeeds and @hides_no_circle(before) { @has_top(limit, result, before) }

  if limit < 0 { fail Refusal.negative_quantity }
  var ranked = @contenders(limit, (a, b) => precedes(a, b, before))
  spec unsorted = ranked
  ranked.sort_with((a, b) => outranks(a, b, before))
  proof {
    reordering_keeps_shortlist(self, unsorted, ranked, before)
    if @is_ordered_by(before) {
      ranks_can_be_sorted(self, unsorted, before)
      sorted_is_ranking(self, ranked, before)
    }
  }

  if not @is_settled(ranked, before) { fail TiedElements {} }
  ranked.truncate(limit)
  ranked
}

// Returns the top `limit` entries, and any that tie with the last of them, in no order. Finding
// them takes linear time, and leaves little to sort. The ordering has to be strict, since with `<=`
// the cutoff would outrank itself and whatever ties with it.
fn Bag.contenders(self, limit: Int, before: fn(T, T) -> Bool) -> List<Entry<T>> {
  require limit >= 0
  claim @has_each_entry_once(result)
    and @size_shows_if_complete(result)
    and result.size >= min(limit, @distinct_count())
  claim if is_strict(before) { @is_shortlist(result, before) }

  if limit == 0 { return [] }
  entries = @unordered_entries()
  if limit >= entries.size { return entries }

  cutoff = sorted.smallest(entries, limit, (a, b) => outranks(a, b, before))[limit - 1]
  leaders = @down_to(cutoff, entries, before)
  if leaders.size == limit and leaders.has(cutoff) { return leaders }
  @contenders_despite_fault(entries, limit, leaders.size, before)
}

// Does the same job once the ordering has shown a fault. `found` is how many entries the first
// cutoff left. If no cutoff can be trusted, every entry is a contender.
fn Bag.contenders_despite_fault(
  self,
  take entries: List<Entry<T>>,
  limit: Int,
  found: Size,
  before: fn(T, T) -> Bool,
) -> List<Entry<T>> {
  require 0 < limit < entries.size
  claim if @is_fully_listed_by(old entries) {
    @has_each_entry_once(result) and @size_shows_if_complete(result) and result.size >= limit
  }

  claim if @is_fully_listed_by(old entries) and is_strict(before) { @is_shortlist(result, before) }

  // The number was right, so the fault was that the cutoff outranked itself.
  if found == limit { return entries }

  // A fault can mislead `smallest` even if it's only below the last place.
  cutoff = last_place(entries, limit, before)
  leaders = @down_to(cutoff, entries, before)

  // One that's higher up may still leave too few.
  if limit <= leaders.size < entries.size and leaders.has(cutoff) { leaders } else { entries }
}

// Returns the entries that the cutoff doesn't outrank.
fn Bag.down_to(
  self,
  cutoff: Entry<T>,
  entries: [Entry<T>],
  before: fn(T, T) -> Bool,
) -> List<Entry<T>> {
  claim if @is_fully_listed_by(entries) { @has_each_entry_once(result) }
  claim if @is_fully_listed_by(entries) and is_strict(before) and result.has(cutoff) {
    @is_cut_off_at(cutoff.element, result, before)
  }

  entries.filter(entry => not outranks(cutoff, entry, before))
}

// Finds the last of the top `limit` entries. It can take n log(limit) time, but no answer about two
// entries that both miss out can make it drop one that belongs.
fn last_place<T: Copy + Owned>(
  entries: [Entry<T>],
  limit: Int,
  before: fn(T, T) -> Bool,
) -> Entry<T> {
  require 0 < limit <= entries.size

  // The best so far, with the worst of them on top.
  var best = Heap.of(copy entries[..limit], (a, b) => outranks(b, a, before))
  for entry in entries[limit..] {
    worst = best.peek() else panic("the heap has `limit` entries")
    if outranks(entry, worst, before) {
      best.replace_first(entry, (a, b) => outranks(b, a, before))
    }
  }

  best.peek() else panic("the heap has `limit` entries")
}

fn outranks<T>(a: Entry<T>, b: Entry<T>, before: fn(T, T) -> Bool) -> Bool {
  if a.count != b.count { a.count > b.count } else { before(a.element, b.element) }
}

fn Bag.unordered_entries(self) -> List<Entry<T>> {
  claim @is_fully_listed_by(result)

  @counts.map((element, count) => Entry { element, count })
}

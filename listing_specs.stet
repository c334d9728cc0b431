// The terms that the claims about listing use. None of this runs.
//
// Some look like the code that they check, as `comes_first` does `precedes`, and `ranks_above` does
// `outranks`. Keep them apart, or one slip would change both the code and its claims.

part of bag

// Each entry has the bag's count for its element, and no element is listed twice. Some may be
// missing.
pub spec fn Bag.has_each_entry_once(self, entries: [Entry<T>]) -> Bool {
  (every entry in entries { entry.count == @count(entry.element) }) and every j in 0..entries.size {
    every i in 0..j { entries[i].element != entries[j].element }
  }
}

// No element of the bag is missing from the entries, though their counts may be wrong.
pub spec fn Bag.has_none_missing_from(self, entries: [Entry<T>]) -> Bool {
  every element: T {
    if @count(element) > 0 {
      any entry in entries { entry.element == element }
    }
  }
}

// The entries are the whole bag, in any order.
pub spec fn Bag.is_fully_listed_by(self, entries: [Entry<T>]) -> Bool {
  @has_each_entry_once(entries)
    and @has_none_missing_from(entries)
    and entries.size == @distinct_count()
}

// There are no more entries than the bag has elements, and if there are as many, none is missing.
spec fn Bag.size_shows_if_complete(self, entries: [Entry<T>]) -> Bool {
  entries.size <= @distinct_count()
    and if entries.size == @distinct_count() { @has_none_missing_from(entries) }
}

// The ordering never puts each of two elements before the other, or one before itself.
spec fn is_strict<T: Key>(before: fn(T, T) -> Bool) -> Bool {
  every a: T {
    every b: T { not (before(a, b) and before(b, a)) }
  }
}

// Of any two different elements, exactly one comes first, and the order never goes in a circle.
pub spec fn is_total_order<T: Key>(before: fn(T, T) -> Bool) -> Bool {
  every a: T {
    every b: T {
      (if a == b { not before(a, b) } else { before(a, b) != before(b, a) }) and every c: T {
        if before(a, b) and before(b, c) { before(a, c) }
      }
    }
  }
}

// The same, for just the elements that the bag holds.
pub spec fn Bag.is_ordered_by(self, before: fn(T, T) -> Bool) -> Bool {
  @is_transitive(before) and every a: T {
    every b: T {
      if @count(a) > 0 and @count(b) > 0 {
        if a == b { not before(a, b) } else { before(a, b) != before(b, a) }
      }
    }
  }
}

// The ordering puts a before b, and doesn't also say the opposite.
pub spec fn comes_first<T: Exact>(a: T, b: T, before: fn(T, T) -> Bool) -> Bool {
  before(a, b) and not before(b, a)
}

// Among the bag's elements, if a comes before b and b before c, then a comes before c.
pub spec fn Bag.is_transitive(self, before: fn(T, T) -> Bool) -> Bool {
  every a: T {
    every b: T {
      every c: T {
        if @count(a) > 0 and @count(b) > 0 and @count(c) > 0 {
          if comes_first(a, b, before) and comes_first(b, c, before) { comes_first(a, c, before) }
        }
      }
    }
  }
}

// Either the ordering is transitive, or the bag is small enough to check every pair that matters.
pub spec fn Bag.hides_no_circle(self, before: fn(T, T) -> Bool) -> Bool {
  @distinct_count() <= max_fully_checked or @is_transitive(before)
}

// The counts never rise, and no element that's left out is more common than one that's listed.
pub spec fn Bag.has_highest_counts(self, entries: [Entry<T>]) -> Bool {
  entries.sorted((a, b) => a.count > b.count) and every element: T {
    entries.any(entry => entry.element == element)
      or entries.all(entry => entry.count >= @count(element))
  }
}

// The entries are none of the bag, or all of it, or all down to one of them.
spec fn Bag.is_shortlist(self, entries: [Entry<T>], before: fn(T, T) -> Bool) -> Bool {
  entries.size == 0
    or @has_none_missing_from(entries)
    or any cutoff in entries { @is_cut_off_at(cutoff.element, entries, before) }
}

// The entries leave out just those of the bag's elements that rank below the cutoff.
spec fn Bag.is_cut_off_at(self, cutoff: T, entries: [Entry<T>], before: fn(T, T) -> Bool) -> Bool {
  every element: T {
    entries.any(entry => entry.element == element) != @ranks_above(cutoff, element, before)
  }
}

// The entries are the bag's `limit` most common elements.
pub spec fn Bag.has_top(self, limit: Int, entries: [Entry<T>], before: fn(T, T) -> Bool) -> Bool {
  entries.size == min(limit, @distinct_count())
    and @has_each_entry_once(entries)
    and @is_ranking(entries, before)
}

// Each entry ranks above all the later ones, and above every element that's left out.
pub spec fn Bag.is_ranking(self, entries: [Entry<T>], before: fn(T, T) -> Bool) -> Bool {
  entries.strictly_sorted((a, b) => @ranks_above(a.element, b.element, before))
    and @leaves_out_only_lower(entries, before)
}

pub spec fn Bag.leaves_out_only_lower(self, entries: [Entry<T>], before: fn(T, T) -> Bool) -> Bool {
  every element: T {
    entries.any(entry => entry.element == element)
      or entries.all(entry => @ranks_above(entry.element, element, before))
  }
}

pub spec fn Bag.ranks_above(self, a: T, b: T, before: fn(T, T) -> Bool) -> Bool {
  @count(a) > @count(b) or (@count(a) == @count(b) and comes_first(a, b, before))
}

// Lists a bag's elements. This is the only code that needs them to have an order.

part of bag

pub data Entry<T> { element: T, count: Count }

// An ordering didn't say which of two different elements comes first. The answer would then have
// depended on how the bag was built.
pub data TiedElements {}

TiedElements is Shown {
  fn text(self) -> Text {
    "the ordering doesn't say which of two different elements comes first"
  }
}

// Prints as in `{a: 3, b: 1}`.
Bag<T: Key + Ordered + Copy + Owned + Shown> is Shown {
  fn text(self) -> Text {
    "\{{@entries().map(entry => "{entry.element}: {entry.count}").join(", ")}}"
  }
}

// Returns each distinct element with its count, in the order of `<`.
pub fn Bag.entries<T: Key + Ordered + Copy + Owned>(self) -> List<Entry<T>> {
  claim @agrees_with(result) and @is_all_in(result)
  claim result.strictly_sorted((a, b) => a.element < b.element)

  var entries = @unordered_entries()
  entries.sort_with((a, b) => a.element < b.element)
  entries
}

// The same, in your own order. As in a sort, `before(a, b)` says whether a comes first.
pub fn Bag.entries_with(self, before: fn(T, T) -> Bool) -> List<Entry<T>> fails TiedElements {
  claim if succeeds { @agrees_with(result) and @is_all_in(result) }
  claim if is_total_order(before) {
    succeeds and result.strictly_sorted((a, b) => before(a.element, b.element))
  }

  var entries = @unordered_entries()
  entries.sort_with((a, b) => before(a.element, b.element))
  if has_tie(entries, (a, b) => before(a.element, b.element)) { fail TiedElements {} }
  entries
}

fn Bag.unordered_entries(self) -> List<Entry<T>> {
  claim @agrees_with(result) and @is_all_in(result) and result.size == @distinct_count()

  @counts.map((element, count) => Entry { element, count })
}

fn has_tie<T>(sorted: [T], before: fn(T, T) -> Bool) -> Bool {
  any i in 1..sorted.size { not before(sorted[i - 1], sorted[i]) }
}

// Each entry has the bag's count for its element, and no element is listed twice.
pub spec fn Bag.agrees_with(self, entries: [Entry<T>]) -> Bool {
  (every entry in entries { entry.count == @count(entry.element) }) and every j in 0..entries.size {
    every i in 0..j { entries[i].element != entries[j].element }
  }
}

// No element of the bag is missing from the entries.
pub spec fn Bag.is_all_in(self, entries: [Entry<T>]) -> Bool {
  every element: T {
    if @count(element) > 0 {
      any entry in entries { entry.element == element }
    }
  }
}

// Of any two different elements, exactly one comes first, and the order never goes in a circle.
pub spec fn is_total_order<T: Key>(before: fn(T, T) -> Bool) -> Bool {
  every a: T {
    every b: T {
      (if a == b { not before(a, b) } else { before(a, b) != before(b, a) }) and every c: T {
        if before(a, b) and before(b, c) { before(a, c) }
      }
    }
  }
}

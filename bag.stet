// A bag, or multiset, which remembers how many copies of each element it holds.
//
// It stores one count for each distinct element, so no cost depends on how large the counts are.

pub module

must only panic explicitly

import sorted

part listing, listing_specs, ordering_checks, orders, printing, recipes, proofs/ranking

// The most copies of one element that a bag can hold.
pub const max_count: Int = Int.max_value()

// What a bag stores for an element. One that has no copies isn't stored at all.
pub type Count = Int where it > 0

pub type Bag<T: Key + Copy + Owned> {
  // The map's own order depends on how the bag was built, so callers must never see it.
  counts: Map<T, Count>,
  // The largest that the map has been at a removal, since it last gave memory back.
  peak_size: Size = 0,
}

// Since no zero is stored, two bags have equal maps exactly when their contents are the same.
Bag<T> is Equal {
  fn equals(self, other: Self) -> Bool { @counts == other.counts }
}

// Why a call was refused. A refused call changes nothing.
pub type Refusal = negative_quantity | overflow

Refusal is Shown {
  fn text(self) -> Text {
    match self {
      :negative_quantity => "a quantity can't be negative"
      :overflow => "a bag can't hold more than {max_count} copies of one element"
    }
  }
}

pub fn Bag.new() -> Bag<T> {
  claim every element: T { result.count(element) == 0 }

  Bag { counts: Map() }
}

// Returns a bag with one copy for each item.
pub fn Bag.of(items: [T]) -> Bag<T> {
  claim every element: T {
    result.count(element) == items.count(item => item == element)
  }

  var counts = Map<T, Count>()
  for item in items { counts[item] = (counts.get(item) else 0) + 1 }
  Bag { counts }
}

// Returns a bag with each pair's quantity of its element. The quantities of a repeated element add
// up.
pub fn Bag.of_counts(pairs: [(T, Int)]) -> Bag<T> fails Refusal {
  claim succeeds
    == (pairs.all(pair => pair.1 >= 0)
      and every element: T { quantity_in(pairs, element) <= max_count })
  claim if succeeds {
    every element: T { result.count(element) == quantity_in(pairs, element) }
  }

  // The refusal is for the first pair that can't be added.
  spec first_negative = pairs.find_where(pair => pair.1 < 0) else pairs.size
  claim (fails :overflow)
    == any element: T { quantity_in(pairs[..first_negative], element) > max_count }

  var bag = Bag<T>.new()
  for done, (element, quantity) in pairs {
    invariant every other: T { bag.count(other) == quantity_in(pairs[..done], other) }

    bag.add(element, quantity)
  }

  bag
}

spec fn quantity_in<T: Key>(pairs: [(T, Int)], element: T) -> Int {
  pairs.sum(pair => if pair.0 == element { pair.1 } else { 0 })
}

// Returns how many copies of the element the bag holds, which is 0 if it has none.
pub fn Bag.count(self, element: T) -> Int {
  claim if @counts.has(element) { result == @counts[element] and result > 0 } else { result == 0 }

  @counts.get(element) else 0
}

pub fn Bag.has(self, element: T) -> Bool {
  claim result == (@count(element) > 0)

  @counts.has(element)
}

pub fn Bag.is_empty(self) -> Bool {
  claim result == every element: T { @count(element) == 0 }

  @counts.is_empty()
}

// Returns how many different elements the bag holds.
pub fn Bag.distinct_count(self) -> Size {
  claim result == @counts.keys().size and @has_exactly(@counts.keys())

  @counts.size
}

// The list has each element that the bag holds, once, and nothing else.
pub spec fn Bag.has_exactly(self, elements: [T]) -> Bool {
  elements.all_distinct(element => element)
    and every element: T { elements.has(element) == (@count(element) > 0) }
}

// However I list the different things in a bag, `distinct_count` is the length of my list.
//
// This law isn't in laws/ with the others, since its proof reads the private map.
pub proof fn each_element_counts_once<T: Key + Copy + Owned>(bag: Bag<T>, elements: [T]) {
  require bag.has_exactly(elements)
  claim bag.distinct_count() == elements.size

  // Neither list can be longer than the other.
  pigeonhole(elements, element => element, bag.counts.keys())
  pigeonhole(bag.counts.keys(), element => element, elements)
}

// Adds up all the counts, which may come to more than an Int can hold.
pub fn Bag.total(self) -> i128 {
  claim result == @counts.values().sum()

  var total: i128 = 0
  for _, count in @counts { total += count }
  total
}

// Adds copies of an element. Adding 0 is allowed, and does nothing.
pub fn Bag.add(edit self, element: T, quantity: Int = 1) fails Refusal {
  spec wanted = (old self).count(element) + quantity

  claim if quantity < 0 {
    fails :negative_quantity
  } else if wanted > max_count {
    fails :overflow
  } else {
    succeeds and @count(element) == wanted
  }

  claim every other: T { other == element or @count(other) == (old self).count(other) }
  claim if fails { identical(self, old self) }

  if quantity < 0 { fail :negative_quantity }
  count = @count(element).checked_add(quantity) else fail :overflow
  @set_count(element, count)
}

// Removes copies of an element, stopping at zero, and returns how many it removed.
pub fn Bag.remove(edit self, element: T, quantity: Int = 1) -> Int fails Refusal {
  spec before = (old self).count(element)

  claim if quantity < 0 {
    fails :negative_quantity
  } else {
    succeeds and result == min(quantity, before) and @count(element) == before - result
  }

  claim every other: T { other == element or @count(other) == (old self).count(other) }
  claim if fails { identical(self, old self) }

  if quantity < 0 { fail :negative_quantity }
  held = @count(element)
  removed = min(quantity, held)
  @set_count(element, held - removed)
  removed
}

// Returns a bag with the two counts of each element added together.
pub fn Bag.sum(self, other: Bag<T>) -> Bag<T> fails Refusal {
  claim if every element: T { @count(element) + other.count(element) <= max_count } {
    succeeds
  } else {
    fails :overflow
  }

  claim if succeeds {
    every element: T {
      result.count(element) == @count(element) + other.count(element)
    }
  }

  var sum = copy self
  for element, count in other.counts {
    // An element's count is untouched until its turn, so `add` only fails on a real overflow.
    invariant every key: T {
      sum.count(key) == @count(key) + if _rest.has(key) { 0 } else { other.count(key) }
    }

    sum.add(element, count)
  }

  sum
}

// Returns a bag with each count multiplied by the factor.
pub fn Bag.times(self, factor: Int) -> Bag<T> fails Refusal {
  claim if factor < 0 {
    fails :negative_quantity
  } else if every element: T { @count(element) * factor <= max_count } {
    succeeds
  } else {
    fails :overflow
  }

  claim if succeeds {
    every element: T { result.count(element) == @count(element) * factor }
  }

  if factor < 0 { fail :negative_quantity }
  var product = Bag<T>.new()
  for element, count in @counts {
    product.set_count(element, count.checked_mul(factor) else fail :overflow)
  }

  product
}

// Returns a bag with the larger count of each element.
pub fn Bag.union(self, other: Bag<T>) -> Bag<T> {
  claim every element: T {
    result.count(element) == max(@count(element), other.count(element))
  }

  var union = copy self
  for element, count in other.counts {
    if count > @count(element) { union.set_count(element, count) }
  }

  union
}

// Returns a bag with the smaller count of each element.
pub fn Bag.intersection(self, other: Bag<T>) -> Bag<T> {
  claim every element: T {
    result.count(element) == min(@count(element), other.count(element))
  }

  // Going through the shorter one makes a small bag cheap to use against a huge one.
  shorter = if @counts.size <= other.counts.size { self } else { other }
  var common = Bag<T>.new()
  for element, _ in shorter.counts {
    // Each element has its final count, or is still to come.
    invariant every key: T {
      common.count(key) == if _rest.has(key) { 0 } else { min(@count(key), other.count(key)) }
    }

    common.set_count(element, min(@count(element), other.count(element)))
  }

  common
}

// Returns what's left of this bag once the other is taken out of it, stopping at zero.
pub fn Bag.difference(self, other: Bag<T>) -> Bag<T> {
  claim every element: T {
    result.count(element) == max(@count(element) - other.count(element), 0)
  }

  var rest = Bag<T>.new()
  for element, count in @counts {
    rest.set_count(element, max(count - other.count(element), 0))
  }

  rest
}

// Returns true if the other bag has at least as many copies of every element.
pub fn Bag.fits_in(self, other: Bag<T>) -> Bool {
  claim result == every element: T { @count(element) <= other.count(element) }

  @counts.all((element, count) => count <= other.count(element))
}

// Drops the element if its new count is 0.
fn Bag.set_count(edit self, element: T, count: Int) {
  require count >= 0
  claim @count(element) == count
  claim every other: T { other == element or @count(other) == (old self).count(other) }

  if count > 0 {
    @counts[element] = count
    return
  }

  @peak_size = max(@peak_size, @counts.size)
  @counts.swap_remove(element)

  // A map keeps its room, so a bag that was once large would stay slow to copy. Waiting until most
  // of the elements have gone spreads this cost over their removals.
  if @counts.size < @peak_size / 4 {
    @counts.shrink_to_fit()
    @peak_size = @counts.size
  }
}

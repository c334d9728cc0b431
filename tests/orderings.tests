// Tries the `_with` calls on orderings that are faulty, or unusual. Worked cases come first, and
// then comparisons with a plain version.
import bag { Bag, TiedElements }
import random
import ./helpers { letters_of, pairs_of }

test "an ordering that ties two elements is refused" {
  words = Bag<Text>.of(["cat", "bird", "dog"])
  expect words.entries_with((a, b) => a.size < b.size) fails TiedElements {}
  expect "{TiedElements {}}".contains("which of two different elements comes first")
}

test "an ordering's tie is refused just when it would decide the result" {
  words = Bag<Text>.of(["cat", "bird", "dog", "bird"])
  expect pairs_of(words.most_common_with(1, (a, b) => a.size < b.size)) == [("bird", 2)]
  expect words.most_common_with(each(2, 3), (a, b) => a.size < b.size) fails TiedElements {}
}

test "an ordering that's written with <= still works, and its ties are still refused" {
  expect pairs_of(letters_of("cabc").most_common_with(2, (a, b) => a <= b)) == [('c', 2), ('a', 1)]
  words = Bag<Text>.of(["cat", "bird", "dog"])
  expect words.most_common_with(1, (a, b) => a.size <= b.size) fails TiedElements {}
  expect words.entries_with((a, b) => a.size <= b.size) fails TiedElements {}
}

// A common slip, which puts each of (1, 3) and (2, 1) before the other.
fn has_a_smaller_part(x: (u8, u8), y: (u8, u8)) -> Bool { x.0 < y.0 or x.1 < y.1 }

test "an ordering that contradicts itself is refused, however the bag was built" {
  var items: List<(u8, u8)> = [(1, 3), (2, 1), (3, 2)]
  items.swap(0, each(0..3))
  items.swap(1, each(1..3))
  points = Bag<(u8, u8)>.of(items)
  expect points.most_common_with(each(1, 2, 3), has_a_smaller_part) fails TiedElements {}
  expect points.entries_with(has_a_smaller_part) fails TiedElements {}
}

test "a contradiction that doesn't decide the result isn't refused" {
  points = Bag<(u8, u8)>.of([(1, 3), (2, 1), (0, 0)])
  expect points.most_common_with(1, has_a_smaller_part).map(entry => entry.element) == [(0, 0)]
}

// A name and a price.
type Part = (Text, Int)

// Cheapest first, but by name if the prices are within 5. This everyday ordering goes in a circle.
fn is_better_buy(a: Part, b: Part) -> Bool {
  if (a.1 - b.1).abs() <= 5 { a.0 < b.0 } else { a.1 < b.1 }
}

fn cheap_parts(count: Size) -> List<Part> { List.filled_by(count, i => ("cheap", 10 + 10 * i)) }

// Returns some cheap parts, three that go in a circle, and 20 dear ones, added in a random order.
fn stock(cheap_count: Size, seed: u8) -> Bag<Part> {
  var parts: List<Part> = [("a", 1008), ("b", 1004), ("c", 1000)], rng = random.new(seed)
  parts.append(cheap_parts(cheap_count))
  for i in 0..20 { parts.push(("dear", 2000 + 10 * i)) }
  rng.shuffle(edit parts)
  Bag<Part>.of(parts)
}

fn best_buys(parts: Bag<Part>, limit: Int) -> List<Part> {
  parts.most_common_with(limit, is_better_buy).map(entry => entry.element)
}

test "a circle through the second place is refused" (seed: u8) {
  parts = stock(1, seed)
  expect best_buys(parts, 1) == [("cheap", 10)]
  for limit in [2, 4, 10] { expect best_buys(parts, limit) fails TiedElements {} }
  expect parts.entries_with(is_better_buy) fails TiedElements {}
}

test "a circle through the 16th place is refused" (seed: u8) {
  parts = stock(15, seed)
  expect best_buys(parts, 15) == cheap_parts(15)
  for limit in [16, 20] { expect best_buys(parts, limit) fails TiedElements {} }
  expect parts.entries_with(is_better_buy) fails TiedElements {}
}

test "a circle just below the top 16 is harmless" (seed: u8) {
  expect best_buys(stock(16, seed), 16) == cheap_parts(16)
}

test "a higher count breaks a circle, except where counts are ignored" (seed: u8) {
  var parts = stock(1, seed)
  parts.add(("b", 1004))
  top = pairs_of(parts.most_common_with(4, is_better_buy))
  expect top == [(("b", 1004), 2), (("cheap", 10), 1), (("c", 1000), 1), (("a", 1008), 1)]
  expect parts.entries_with(is_better_buy) fails TiedElements {}
}

// The slow, plain answer. Each place goes to the item that's ahead of all the others that are left,
// and behind none of them. If there's no such item, there's no answer.
fn winners(items: [Int], limit: Int, ahead: fn(Int, Int) -> Bool) -> List<Int>? {
  var rest = copy items, placed = List<Int>()
  while placed.size < limit and not rest.is_empty() {
    at = try rest.find_where(a => rest.all(b => a == b or (ahead(a, b) and not ahead(b, a))))
    placed.push(rest.remove(at))
  }

  placed
}

fn expect_plain_list(items: [Int], before: fn(Int, Int) -> Bool) {
  numbers = Bag<Int>.of(items)
  if winners(items, items.size, before) is some(expected) {
    expect numbers.entries_with(before).map(entry => entry.element) == expected
  } else {
    expect numbers.entries_with(before) fails TiedElements {}
  }
}

fn plain_top(items: [Int], limit: Int, before: fn(Int, Int) -> Bool) -> List<Int>? {
  var counts = Map<Int, Int>()
  for item in items { counts.increment(item) }
  winners(counts.keys(), limit, (a, b) => {
    counts[a] > counts[b] or (counts[a] == counts[b] and before(a, b))
  })
}

fn expect_plain_top(items: [Int], limit: Int, before: fn(Int, Int) -> Bool) {
  numbers = Bag<Int>.of(items)
  if plain_top(items, limit, before) is some(expected) {
    expect numbers.most_common_with(limit, before).map(entry => entry.element) == expected
  } else {
    expect numbers.most_common_with(limit, before) fails TiedElements {}
  }
}

fn has_bit(bits: Int, at: Int) -> Bool { ((bits >> at) & 1) == 1 }

fn shuffled(size: Size, seed: u8) -> List<Int> {
  var items = List.filled_by(size, i => Int(i)), rng = random.new(seed)
  rng.shuffle(edit items)
  items
}

// Since every relation is tried, so in effect is every order of building the bag.
test "every relation on four elements gets the plain answer or refusal" {
  set_time_limit(120s)
  for bits in 0..(1 << 16) {
    expect_plain_list([0, 1, 2, 3], (a, b) => has_bit(bits, 4 * a + b))
    for limit in 0..=4 {
      expect_plain_top([0, 1, 2, 3], limit, (a, b) => has_bit(bits, 4 * a + b))
      expect_plain_top([0, 1, 2, 3, 2], limit, (a, b) => has_bit(bits, 4 * a + b))
    }
  }
}

type Fault = neither_first | both_first | reversed

// The usual order of numbers, except for one pair.
fn Fault.is_before(self, low: Int, high: Int, a: Int, b: Int) -> Bool {
  if (min(a, b), max(a, b)) != (low, high) { return a < b }
  match self {
    :neither_first => false
    :both_first => true
    :reversed => a > b
  }
}

test "one faulty pair among 16 elements is refused just when it would decide the result" {
  fault = each(Fault.all)
  items = shuffled(16, each(1, 2, 3))
  for high in 0..16 {
    for low in 0..high {
      expect_plain_list(items, (a, b) => fault.is_before(low, high, a, b))
      for limit in 0..=17 {
        expect_plain_top(items, limit, (a, b) => fault.is_before(low, high, a, b))
      }
    }
  }
}

test "a large bag refuses a circle through its first place" {
  numbers = Bag<Int>.of(shuffled(101, each(1, 2, 3)))
  limit = each(1, 2, 20, 101)

  // As with sequence numbers that wrap around, each comes before the next fifty.
  expect numbers.entries_with((a, b) => 1 <= (b - a).floor_mod(101) <= 50) fails TiedElements {}
  expect numbers.most_common_with(
    limit,
    (a, b) => 1 <= (b - a).floor_mod(101) <= 50,
  ) fails TiedElements {}

  for high in 2..101 {
    fault = Fault.reversed
    expect numbers.entries_with((a, b) => fault.is_before(0, high, a, b)) fails TiedElements {}
    expect numbers.most_common_with(
      limit,
      (a, b) => fault.is_before(0, high, a, b),
    ) fails TiedElements {}
  }
}

test "a large bag notices one faulty pair in any of its first 16 places" {
  fault = each(Fault.all)
  items = shuffled(each(17, 18, 24), 1)
  for low in 0..16 {
    for high in low + 1..items.size {
      expect_plain_list(items, (a, b) => fault.is_before(low, high, a, b))
      for limit in [low, low + 1, 16, 17, items.size] {
        expect_plain_top(items, limit, (a, b) => fault.is_before(low, high, a, b))
      }
    }
  }
}

// The plain answer doesn't depend on how the bag was built, so equal bags have to agree.
test "any ordering gets the plain answer or refusal, down to the 16th place" (seed: u64) {
  var rng = random.new(seed)
  for _ in 0..10 {
    size = 1 + rng.below(60)

    // Half of the bags have some second copies, so that counts decide some of the places.
    var items = List.filled_by(size, i => Int(i))
    for _ in 0..rng.below(2) * rng.below(size) { items.push(rng.below(size)) }
    rng.shuffle(edit items)

    // Coins decide the answers about a few pairs, or about many, from some number up.
    var says = List.filled_by(size * size, at => at / size < at % size)
    from = rng.below(min(size, 20))
    for _ in 0..rng.below(if rng.below(2) == 0 { 4 } else { size * size }) {
      (a, b) = (from + rng.below(size - from), from + rng.below(size - from))
      says[a * size + b] = rng.below(2) == 0
      says[b * size + a] = rng.below(2) == 0
    }

    expect_plain_to_16th_place(items, (a, b) => says[a * size + b])
  }
}

// Leaves out just the calls whose first unsettled place is below the 16th, which may go either way.
fn expect_plain_to_16th_place(items: [Int], before: fn(Int, Int) -> Bool) {
  elements = Set.of(items).keys()
  if winners(elements, 16, before) is none or winners(elements, elements.size, before) is not none {
    expect_plain_list(elements, before)
  }

  for limit in 0..=16 { expect_plain_top(items, limit, before) }
  for limit in [17, 25, elements.size] {
    if plain_top(items, 16, before) is none or plain_top(items, limit, before) is not none {
      expect_plain_top(items, limit, before)
    }
  }
}

test "a large bag accepts an ordering that's only faulty below the last place" (seed: u8) {
  items = shuffled(300, seed)
  for limit in [1, 17, 39, 40, 41, 300] {
    // From 40 up, these put neither of two numbers first, and then both.
    expect_plain_top(items, limit, (a, b) => min(a, 40) < min(b, 40))
    expect_plain_top(items, limit, (a, b) => min(a, 40) <= min(b, 40))
  }
}

// The test above draws its seeds, and may miss this one. Its shuffle misleads `sorted.smallest` if
// that's given `<=` in place of a strict ordering.
test "ties by <= below the last place don't move the cutoff" {
  expect_plain_top(shuffled(300, 9), each(1, 17, 39, 40), (a, b) => min(a, 40) <= min(b, 40))
}

// From 17 up, numbers that are next to each other are too close to call.
fn is_clearly_less(a: Int, b: Int) -> Bool { a < b and (a < 17 or b - a > 1) }

test "close calls below the last place aren't refused, however the bag was built" {
  jumbled = [3, 6, 15, 8, 12, 7, 13, 4, 9, 19, 18, 5, 2, 0, 17, 11, 1, 14, 16, 10]
  expect_plain_top(jumbled.sorted(), 17, is_clearly_less)
  expect_plain_top(jumbled, 17, is_clearly_less)
}

test "nothing that an ordering says below the last place changes the answer" (seed: u8) {
  var rng = random.new(seed)
  for _ in 0..50 {
    size = 1 + rng.below(80)
    limit = rng.below(size + 1)

    // The first few numbers have a second copy, so that counts decide some of the places.
    var items = List.filled_by(size + rng.below(limit + 1), i => i % size)
    rng.shuffle(edit items)

    // A coin decides each answer about two numbers that miss out, or about a number and itself.
    says = List.filled_by(size * size, at => {
      (a, b) = (at / size, at % size)
      if a == b or min(a, b) >= limit { rng.below(2) == 0 } else { a < b }
    })

    top = Bag<Int>.of(items).most_common_with(limit, (a, b) => says[a * size + b])
    expect top.map(entry => entry.element) == List.filled_by(limit, i => Int(i))
  }
}

test "a large bag takes <= to mean <" (seed: u8, limit: u8) {
  expect_plain_list(shuffled(100, seed), (a, b) => a <= b)
  expect_plain_top(shuffled(100, seed), limit, (a, b) => a <= b)
}

test "the number of comparisons follows the documented costs" {
  allows_equal = each(false, true)
  distinct = 4096
  numbers = Bag<Int>.of(List.filled_by(distinct, i => i * 7919 % distinct))
  var comparisons = 0
  _ = numbers.most_common_with(10, (a, b) => {
    comparisons += 1
    a < b or (allows_equal and a == b)
  })

  // Checking a place takes 2 for each element, and finding all ten takes under 4.
  expect comparisons < 24 * distinct

  comparisons = 0
  _ = numbers.entries_with((a, b) => {
    comparisons += 1
    a < b or (allows_equal and a == b)
  })

  // A sort takes about log2(4096) = 12 for each element. Checking it takes 2 for its neighbor, and
  // 2 for each of the first 16 places.
  expect comparisons < 50 * distinct
}

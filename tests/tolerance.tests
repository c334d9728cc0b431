// Tries the `_with` calls on an everyday ordering that goes in a circle, in bags of over 16 parts.
import bag { Bag, TiedElements }
import random
import ./helpers { pairs_of }

// A name and a price.
type Part = (Text, Int)

// Cheapest first, but by name if the prices are within 5.
fn is_better_buy(a: Part, b: Part) -> Bool {
  if (a.1 - b.1).abs() <= 5 { a.0 < b.0 } else { a.1 < b.1 }
}

fn cheap_parts(count: Size) -> List<Part> { List.filled_by(count, i => ("cheap", 10 + 10 * i)) }

// Returns some cheap parts, three that go in a circle, and 20 dear ones, added in a random order.
fn stock(cheap_count: Size, seed: u8) -> Bag<Part> {
  var parts: List<Part> = [("a", 1008), ("b", 1004), ("c", 1000)], rng = random.new(seed)
  parts.append(cheap_parts(cheap_count))
  for i in 0..20 { parts.push(("dear", 2000 + 10 * i)) }
  rng.shuffle(edit parts)
  Bag<Part>.of(parts)
}

fn best_buys(parts: Bag<Part>, limit: Int) -> List<Part> {
  parts.most_common_with(limit, is_better_buy).map(entry => entry.element)
}

test "a circle through the second place is refused" (seed: u8) {
  parts = stock(1, seed)
  expect best_buys(parts, 1) == [("cheap", 10)]
  for limit in [2, 4, 10] { expect best_buys(parts, limit) fails TiedElements {} }
  expect parts.entries_with(is_better_buy) fails TiedElements {}
}

test "a circle through the 16th place is refused" (seed: u8) {
  parts = stock(15, seed)
  expect best_buys(parts, 15) == cheap_parts(15)
  for limit in [16, 20] { expect best_buys(parts, limit) fails TiedElements {} }
  expect parts.entries_with(is_better_buy) fails TiedElements {}
}

test "a circle just below the top 16 is harmless" (seed: u8) {
  expect best_buys(stock(16, seed), 16) == cheap_parts(16)
}

test "a higher count breaks a circle, except where counts are ignored" (seed: u8) {
  var parts = stock(1, seed)
  parts.add(("b", 1004))
  top = pairs_of(parts.most_common_with(4, is_better_buy))
  expect top == [(("b", 1004), 2), (("cheap", 10), 1), (("c", 1000), 1), (("a", 1008), 1)]
  expect parts.entries_with(is_better_buy) fails TiedElements {}
}

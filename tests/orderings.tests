// Tries the `_with` calls on orderings that are faulty, or unusual.
import bag { Bag, TiedElements }

// A common slip, which puts each of (1, 3) and (2, 1) before the other.
fn has_a_smaller_part(x: (u8, u8), y: (u8, u8)) -> Bool { x.0 < y.0 or x.1 < y.1 }

test "an ordering that contradicts itself is refused, however the bag was built" {
  var items: List<(u8, u8)> = [(1, 3), (2, 1), (3, 2)]
  items.swap(0, each(0..3))
  items.swap(1, each(1..3))
  points = Bag<(u8, u8)>.of(items)
  expect points.most_common_with(each(1, 2, 3), has_a_smaller_part) fails TiedElements {}
  expect points.entries_with(has_a_smaller_part) fails TiedElements {}
}

test "a contradiction that doesn't decide the result isn't refused" {
  points = Bag<(u8, u8)>.of([(1, 3), (2, 1), (0, 0)])
  expect points.most_common_with(1, has_a_smaller_part).map(entry => entry.element) == [(0, 0)]
}

test "the number of comparisons follows the documented costs" {
  allows_equal = each(false, true)
  distinct = 4096
  numbers = Bag<Int>.of(List.filled_by(distinct, i => i * 7919 % distinct))
  var comparisons = 0
  _ = numbers.most_common_with(10, (a, b) => {
    comparisons += 1
    a < b or (allows_equal and a == b)
  })

  expect comparisons < 6 * distinct
}

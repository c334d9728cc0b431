// Compares bags with a plain table of counts, using only what a user of the package can see. The
// elements are a variant with an ordering of its own, which the proofs don't cover.
import bag { Bag, Refusal, Short }
import ./helpers { pairs_of }

// With so few elements, steps often use the same one, and counts often tie.
type Color = red | green | blue | gray

const last_to_first: [Color; 4] = [:gray, :blue, :green, :red]

fn comes_first(a: Color, b: Color) -> Bool { Int(a) > Int(b) }

// Quantities are drawn near 0 and near the largest Int, so that both limits are often reached.
type Small = Int where -1 <= it <= 3
type Quantity = small(Small) | nearly_largest(Small)

fn Quantity.value(self) -> Int {
  match self {
    :small(n) => n
    :nearly_largest(n) => Int.max_value() - n.abs()
  }
}

type Step =
  | add(Color, Quantity)
  | remove(Color, Quantity)
  | times(Quantity)
  | sum
  | union
  | intersect
  | subtract
  | receive
  | fill
  | part_fill
  | transfer
  | part_transfer
  | swap

// One count for each Color, zeros included. They're wide enough not to overflow.
type Counts = [i128; 4]

fn combined(a: Counts, b: Counts, rule: fn(i128, i128) -> i128) -> Counts {
  [rule(a[0], b[0]), rule(a[1], b[1]), rule(a[2], b[2]), rule(a[3], b[3])]
}

fn listed(counts: Counts) -> List<(Color, Int)> {
  last_to_first.map(color => (color, Int(counts[Int(color)]))).filter(pair => pair.1 != 0)
}

fn expect_same(colors: Bag<Color>, counts: Counts) {
  pairs = listed(counts)
  expect colors == Bag<Color>.of_counts(pairs)
  expect pairs_of(colors.entries_with(comes_first)) == pairs
  expect colors.distinct_count() == pairs.size and colors.is_empty() == pairs.is_empty()
  expect colors.total() == counts[0] + counts[1] + counts[2] + counts[3]
  for color in Color.all {
    expect colors.count(color) == counts[Int(color)]
    expect colors.has(color) == (counts[Int(color)] > 0)
  }

  // The sort is stable, so ties stay in the order that they were listed.
  ranked = pairs.sorted_by(pair => -pair.1)
  for limit in 0..=5 {
    top = colors.most_common_with(limit, comes_first)
    expect pairs_of(top) == ranked.first_items(limit)
  }
}

test "two bags agree with plain tables of counts" (steps: List<Step>) {
  var left = Bag<Color>.new(), right = Bag<Color>.new()
  var left_counts: Counts = [0; 4], right_counts: Counts = [0; 4]

  // Transfers go from the left bag to this one, with the right bag as their order. It starts nearly
  // full of one color, so that they often overflow.
  var van = Bag<Color>.of_counts([(:red, Int.max_value() - 2)])
  var van_counts: Counts = [Int.max_value() - 2, 0, 0, 0]
  for step in steps {
    match step {
      :add(color, quantity) => if quantity.value() < 0 {
        expect left.add(color, quantity.value()) fails :negative_quantity
      } else if left_counts[Int(color)] + quantity.value() > Int.max_value() {
        expect left.add(color, quantity.value()) fails :overflow
      } else {
        left.add(color, quantity.value())
        left_counts[Int(color)] += quantity.value()
      }
      :remove(color, quantity) => if quantity.value() < 0 {
        expect left.remove(color, quantity.value()) fails :negative_quantity
      } else {
        removed = min(left_counts[Int(color)], i128(quantity.value()))
        expect left.remove(color, quantity.value()) == removed
        left_counts[Int(color)] -= removed
      }
      :times(factor) => {
        products = combined(left_counts, [i128(factor.value()); 4], (a, b) => a * b)
        if factor.value() < 0 {
          expect left.times(factor.value()) fails :negative_quantity
        } else if products.any(product => product > Int.max_value()) {
          expect left.times(factor.value()) fails :overflow
        } else {
          left = left.times(factor.value())
          left_counts = copy products
        }
      }
      :sum => {
        sums = combined(left_counts, right_counts, (a, b) => a + b)
        if sums.any(sum => sum > Int.max_value()) {
          expect left.sum(right) fails :overflow
        } else {
          left = left.sum(right)
          left_counts = copy sums
        }
      }
      :union => {
        left = left.union(right)
        left_counts = combined(left_counts, right_counts, (a, b) => if a > b { a } else { b })
      }
      :intersect => {
        left = left.intersection(right)
        left_counts = combined(left_counts, right_counts, (a, b) => if a < b { a } else { b })
      }
      :subtract => {
        left = left.difference(right)
        left_counts = combined(left_counts, right_counts, (a, b) => if a > b { a - b } else { 0 })
      }
      :receive => {
        sums = combined(left_counts, right_counts, (a, b) => a + b)
        if sums.any(sum => sum > Int.max_value()) {
          expect left.receive(right) fails :overflow
        } else {
          left.receive(right)
          left_counts = copy sums
        }
      }
      :fill => {
        missing = combined(right_counts, left_counts, (a, b) => if a > b { a - b } else { 0 })
        if missing.any(count => count > 0) {
          expect left.fill(right) fails Short(_)
          left.fill(right) catch short { expect_same(short.shortfall, missing) }
        } else {
          left.fill(right)
          left_counts = combined(left_counts, right_counts, (a, b) => a - b)
        }
      }
      :part_fill => {
        taken = combined(left_counts, right_counts, (a, b) => if a < b { a } else { b })
        expect_same(left.part_fill(right), taken)
        left_counts = combined(left_counts, taken, (a, b) => a - b)
      }
      :transfer => {
        missing = combined(right_counts, left_counts, (a, b) => if a > b { a - b } else { 0 })
        sums = combined(van_counts, right_counts, (a, b) => a + b)
        if missing.any(count => count > 0) {
          expect left.transfer_to(edit van, right) fails Short(_)
          left.transfer_to(edit van, right) catch Short(short) {
            expect_same(short.shortfall, missing)
          }
        } else if sums.any(sum => sum > Int.max_value()) {
          expect left.transfer_to(edit van, right) fails Refusal.overflow
        } else {
          left.transfer_to(edit van, right)
          left_counts = combined(left_counts, right_counts, (a, b) => a - b)
          van_counts = copy sums
        }
      }
      :part_transfer => {
        moved = combined(left_counts, right_counts, (a, b) => if a < b { a } else { b })
        sums = combined(van_counts, moved, (a, b) => a + b)
        if sums.any(sum => sum > Int.max_value()) {
          expect left.part_transfer_to(edit van, right) fails :overflow
        } else {
          expect_same(left.part_transfer_to(edit van, right), moved)
          left_counts = combined(left_counts, moved, (a, b) => a - b)
          van_counts = copy sums
        }
      }
      :swap => {
        swap(edit left, edit right)
        swap(edit left_counts, edit right_counts)
      }
    }

    expect_same(left, left_counts)
    expect_same(right, right_counts)
    expect_same(van, van_counts)
    expect (left == right) == (left_counts == right_counts)
    expect left.fits_in(right) == every i in 0..4 { left_counts[i] <= right_counts[i] }
  }
}

test "most_common agrees with counting and sorting a list" (items: List<u8>, limit: u8) {
  ranked = items.sorted()
    .chunks_by(item => item)
    .map(run => (run[0], Int(run.size)))
    .sorted_by(pair => -pair.1)
  top = Bag<u8>.of(items).most_common(limit)
  expect pairs_of(top) == ranked.first_items(limit)
}

// A record is ordered by its fields, from first to last.
data Part { shelf: Int, name: Text }
Part is Ordered

test "the elements can be the user's own records" {
  washer = Part { shelf: 1, name: "washer" }
  bolt = Part { shelf: 2, name: "bolt" }
  expect Bag<Part>.of([bolt, washer]).most_common(2).map(entry => entry.element) == [washer, bolt]
}

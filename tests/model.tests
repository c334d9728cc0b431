// Compares bags with a plain table of counts, using only what a user of the package can see. The
// elements are a variant with an ordering of its own, which the proofs don't cover.
import bag { Bag, Refusal, Short }
import ./helpers { pairs_of }

// With so few elements, steps often use the same one, and counts often tie.
type Color = red | green | blue | gray

const last_to_first: [Color; 4] = [:gray, :blue, :green, :red]

fn is_later(a: Color, b: Color) -> Bool { Int(a) > Int(b) }

// Quantities are drawn near 0 and near the largest Int, so that both limits are often reached.
type Small = Int where -1 <= it <= 3
type Quantity = small(Small) | nearly_largest(Small)

fn Quantity.value(self) -> Int {
  match self {
    :small(n) => n
    :nearly_largest(n) => Int.max_value() - n.abs()
  }
}

type Step =
  | add(Color, Quantity)
  | remove(Color, Quantity)
  | times(Quantity)
  | sum
  | union
  | intersect
  | subtract
  | receive
  | fill
  | part_fill
  | transfer
  | part_transfer
  | swap

// The model's bag has one count for each Color, zeros included. They're wide enough not to
// overflow.
type Counts = [i128; 4]

fn combined(a: Counts, b: Counts, rule: fn(i128, i128) -> i128) -> Counts {
  [rule(a[0], b[0]), rule(a[1], b[1]), rule(a[2], b[2]), rule(a[3], b[3])]
}

fn larger(a: Counts, b: Counts) -> Counts {
  combined(a, b, (x, y) => if x > y { x } else { y })
}

fn smaller(a: Counts, b: Counts) -> Counts {
  combined(a, b, (x, y) => if x < y { x } else { y })
}

// Subtracts, stopping at zero.
fn minus(a: Counts, b: Counts) -> Counts {
  combined(a, b, (x, y) => if x > y { x - y } else { 0 })
}

fn plus(a: Counts, b: Counts) -> Counts { unless_overflow(combined(a, b, (x, y) => x + y)) }

fn multiplied(a: Counts, factor: Quantity) -> Counts {
  unless_overflow(combined(a, [unless_negative(factor); 4], (x, y) => x * y))
}

fn only(color: Color, quantity: Quantity) -> Counts {
  var counts: Counts = [0; 4]
  counts[Int(color)] = unless_negative(quantity)
  counts
}

fn unless_negative(quantity: Quantity) -> i128 {
  if quantity.value() < 0 { fail Refusal.negative_quantity }
  quantity.value()
}

fn unless_overflow(counts: Counts) -> Counts {
  if counts.any(count => count > Int.max_value()) { fail Refusal.overflow }
  counts
}

data Missing { counts: Counts }

// What a call returned, or how it was refused.
type Outcome = done | removed(i128) | took(Counts) | short(Counts) | refused(Refusal)

// Each step is a call on the left bag, with the right as its argument. Transfers go to the van.
data Model { left: Counts, right: Counts, van: Counts }
data Bags { left: Bag<Color>, right: Bag<Color>, van: Bag<Color> }

fn Model.apply(edit self, step: Step) -> Outcome {
  match step {
    :add(color, quantity) => @left = plus(@left, only(color, quantity))
    :remove(color, quantity) => return :removed(@part_fill(only(color, quantity))[Int(color)])
    :times(factor) => @left = multiplied(@left, factor)
    :sum | :receive => @left = plus(@left, @right)
    :union => @left = larger(@left, @right)
    :intersect => @left = smaller(@left, @right)
    :subtract => @left = minus(@left, @right)
    :fill => _ = @fill(@right)
    :part_fill => return :took(@part_fill(@right))
    :transfer => _ = @load_van(@fill(@right))
    :part_transfer => return :took(@load_van(@part_fill(@right)))
    :swap => swap(edit @left, edit @right)
  }

  :done
}

// These three return what they moved.
fn Model.fill(edit self, order: Counts) -> Counts {
  missing = minus(order, @left)
  if missing.any(count => count > 0) { fail Missing { counts: missing } }
  @part_fill(order)
}

fn Model.part_fill(edit self, order: Counts) -> Counts {
  taken = smaller(@left, order)
  @left = minus(@left, taken)
  taken
}

fn Model.load_van(edit self, load: Counts) -> Counts {
  @van = plus(@van, load)
  load
}

// A step that's refused is undone.
fn Model.outcome_of(edit self, step: Step) -> Outcome {
  before = copy self
  @apply(step) catch failure {
    self = before
    match failure {
      Missing(missing) => :short(missing.counts)
      Refusal(refusal) => :refused(refusal)
    }
  }
}

fn Bags.apply(edit self, step: Step) -> Outcome {
  match step {
    :add(color, quantity) => @left.add(color, quantity.value())
    :remove(color, quantity) => return :removed(@left.remove(color, quantity.value()))
    :times(factor) => @left = @left.times(factor.value())
    :sum => @left = @left.sum(@right)
    :union => @left = @left.union(@right)
    :intersect => @left = @left.intersection(@right)
    :subtract => @left = @left.difference(@right)
    :receive => @left.receive(@right)
    :fill => @left.fill(@right)
    :part_fill => return :took(checked_counts(@left.part_fill(@right)))
    :transfer => @left.transfer_to(edit @van, @right)
    :part_transfer => return :took(checked_counts(@left.part_transfer_to(edit @van, @right)))
    :swap => swap(edit @left, edit @right)
  }

  :done
}

// Nothing is undone here, since a refused call has to leave the bags as they were by itself.
fn Bags.outcome_of(edit self, step: Step) -> Outcome {
  @apply(step) catch failure {
    match failure {
      Short(short) => :short(checked_counts(short.shortfall))
      Refusal(refusal) => :refused(refusal)
    }
  }
}

// Returns the bag's counts, and expects every other way of reading it to agree with them.
fn checked_counts(colors: Bag<Color>) -> Counts {
  var counts: Counts = [0; 4]
  for color in Color.all {
    counts[Int(color)] = colors.count(color)
    expect colors.has(color) == (counts[Int(color)] > 0)
  }

  pairs = last_to_first.map(color => (color, Int(counts[Int(color)]))).filter(pair => pair.1 != 0)
  expect colors == Bag<Color>.of_counts(pairs)
  expect pairs_of(colors.entries_with(is_later)) == pairs
  expect colors.distinct_count() == pairs.size and colors.is_empty() == pairs.is_empty()
  expect colors.total() == counts[0] + counts[1] + counts[2] + counts[3]

  // The sort is stable, so ties stay in the order that they were listed.
  ranked = pairs.sorted_by(pair => -pair.1)
  for limit in 0..=5 {
    expect pairs_of(colors.most_common_with(limit, is_later)) == ranked.first_items(limit)
  }

  counts
}

test "two bags agree with plain tables of counts" (steps: List<Step>) {
  // The van starts nearly full of one color, so that transfers often overflow.
  nearly_full = Int.max_value() - 2
  van = Bag<Color>.of_counts([(:red, nearly_full)])
  var bags = Bags { left: Bag<Color>.new(), right: Bag<Color>.new(), van }
  var model = Model { left: [0; 4], right: [0; 4], van: [nearly_full, 0, 0, 0] }
  for step in steps {
    expect bags.outcome_of(step) == model.outcome_of(step)
    expect checked_counts(bags.left) == model.left
    expect checked_counts(bags.right) == model.right
    expect checked_counts(bags.van) == model.van
    expect (bags.left == bags.right) == (model.left == model.right)
    expect bags.left.fits_in(bags.right) == every i in 0..4 { model.left[i] <= model.right[i] }
  }
}

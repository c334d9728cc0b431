// The laws that relate several calls. This file is only here for its proofs, and the package's
// users can't import it.
import ./bag { Bag, Entry, Recipe, Refusal, Short, is_total_order, max_count }

pub proof fn same_contents_are_equal<T: Key + Copy + Owned>(a: Bag<T>, b: Bag<T>) {
  claim (a == b) == every element: T { a.count(element) == b.count(element) }
}

pub proof fn order_is_ignored<T: Key + Copy + Owned>(a: Bag<T>, b: Bag<T>) {
  claim a.union(b) == b.union(a)
  claim a.intersection(b) == b.intersection(a)
}

pub proof fn grouping_is_ignored<T: Key + Copy + Owned>(a: Bag<T>, b: Bag<T>, c: Bag<T>) {
  claim a.union(b).union(c) == a.union(b.union(c))
  claim a.intersection(b).intersection(c) == a.intersection(b.intersection(c))
}

pub proof fn each_distributes_over_the_other<T: Key + Copy + Owned>(
  a: Bag<T>,
  b: Bag<T>,
  c: Bag<T>,
) {
  claim a.union(b.intersection(c)) == a.union(b).intersection(a.union(c))
  claim a.intersection(b.union(c)) == a.intersection(b).union(a.intersection(c))
}

pub proof fn difference_undoes_sum<T: Key + Copy + Owned>(a: Bag<T>, b: Bag<T>) {
  claim if a.sum(b) returns sum { sum.difference(b) == a }
}

// A warehouse is never told that it's short when it can fill the order, or the other way around.
// Buying what it's short of is always enough.
pub proof fn shortfall_is_what_is_missing<T: Key + Copy + Owned>(order: Bag<T>, stock: Bag<T>) {
  claim order.difference(stock).is_empty() == order.fits_in(stock)
  claim order.fits_in(stock.sum(order.difference(stock)))
}

// With its shortfall added to the stock, an order can be filled. With any less, it can't.
pub fn order_shortfall_is_exact<T: Key + Copy + Owned>(
  take stock: Bag<T>,
  order: Bag<T>,
  bought: Bag<T>,
) -> Bool {
  claim succeeds and result

  stock.fill(order) catch short {
    // Only buying more than the shortfall can be too much to receive.
    stock.receive(bought) catch _ { return not bought.fits_in(short.shortfall) }
    stock.fill(order) catch _ { return not short.shortfall.fits_in(bought) }
    return short.shortfall.fits_in(bought)
  }

  true
}

// The same goes for a build, though one that's no longer short may still overflow.
pub fn build_shortfall_is_exact<T: Key + Copy + Owned>(
  take stock: Bag<T>,
  recipe: Recipe<T>,
  runs: Int,
  bought: Bag<T>,
) -> Bool {
  claim succeeds and result

  shortfall = shortfall_of(stock, recipe, runs) else return true
  stock.receive(bought) catch _ { return not bought.fits_in(shortfall) }
  (shortfall_of(stock, recipe, runs) is none) == shortfall.fits_in(bought)
}

fn shortfall_of<T: Key + Copy + Owned>(
  take stock: Bag<T>,
  recipe: Recipe<T>,
  runs: Int,
) -> Bag<T>? {
  stock.build(recipe, runs) catch failure {
    if failure is Short(short) { return short.shortfall }
  }

  none
}

// A transfer does just what a fill and then a delivery would, unless one of them would be refused.
// Then it gets that refusal, and neither stock changes.
pub fn transfer_fills_and_then_receives<T: Key + Copy + Owned>(
  source: Bag<T>,
  destination: Bag<T>,
  order: Bag<T>,
) -> Bool {
  claim succeeds and result

  var from = copy source, to = copy destination
  var filled = copy source, received = copy destination
  from.transfer_to(edit to, order) catch failure {
    if from != source or to != destination { return false }
    filled.fill(order) catch short {
      return failure is Short(same) and same.shortfall == short.shortfall
    }

    received.receive(order) catch refusal { return failure is Refusal(same) and same == refusal }
    return false
  }

  filled.fill(order) catch _ { return false }
  received.receive(order) catch _ { return false }
  from == filled and to == received
}

// The same goes for a part-transfer, where the delivery is what a part-fill took.
pub fn part_transfer_part_fills_and_then_receives<T: Key + Copy + Owned>(
  source: Bag<T>,
  destination: Bag<T>,
  order: Bag<T>,
) -> Bool {
  claim succeeds and result

  var from = copy source, to = copy destination
  var filled = copy source, received = copy destination
  taken = filled.part_fill(order)
  moved = from.part_transfer_to(edit to, order) catch failure {
    if from != source or to != destination { return false }
    received.receive(taken) catch refusal { return failure == refusal }
    return false
  }

  received.receive(taken) catch _ { return false }
  proof { same_contents_are_equal(moved, taken) }

  moved == taken and from == filled and to == received
}

// However a transfer or a part-transfer ends, no goods are lost or made up between the two stocks.
pub fn transfers_lose_nothing<T: Key + Copy + Owned>(
  edit source: Bag<T>,
  edit destination: Bag<T>,
  order: Bag<T>,
  is_whole: Bool,
) {
  claim every element: T {
    source.count(element) + destination.count(element)
      == (old source).count(element) + (old destination).count(element)
  }

  if is_whole {
    source.transfer_to(edit destination, order)
  } else {
    _ = source.part_transfer_to(edit destination, order)
  }
}

// A run is an order for what it uses, and then a delivery of what it makes.
pub fn one_run_takes_and_then_puts<T: Key + Copy + Owned>(
  stock: Bag<T>,
  recipe: Recipe<T>,
) -> Bool {
  claim succeeds and result

  var by_hand = copy stock
  by_hand.fill(recipe.uses) catch _ { return after_build(stock, recipe, 1) is none }
  by_hand.receive(recipe.makes) catch _ { return after_build(stock, recipe, 1) is none }
  after_build(stock, recipe, 1) is some(built) and built == by_hand
}

// Building n runs leaves just what building one run n times would, and succeeds exactly when all of
// those would.
pub fn runs_follow_one_another<T: Key + Copy + Owned>(
  stock: Bag<T>,
  recipe: Recipe<T>,
  runs: Int,
) -> Bool {
  require runs >= 0
  claim succeeds and result

  var one_by_one = copy stock
  for done in 0..runs {
    invariant every element: T {
      is_buildable(stock, recipe, done, element)
        and one_by_one.count(element) == stock.count(element) + recipe.gain(element, done)
    }

    // The next run asks just what building one more at once would, and that's no more than all do.
    prove every element: T {
      is_buildable(one_by_one, recipe, 1, element) == is_buildable(stock, recipe, done + 1, element)
    }

    prove every element: T {
      if is_buildable(stock, recipe, runs, element) {
        is_buildable(stock, recipe, done + 1, element)
      }
    }

    one_by_one =
      after_build(one_by_one, recipe, 1) else return after_build(stock, recipe, runs) is none
  }

  after_build(stock, recipe, runs) is some(at_once) and at_once == one_by_one
}

fn after_build<T: Key + Copy + Owned>(take stock: Bag<T>, recipe: Recipe<T>, runs: Int) -> Bag<T>? {
  claim (result is not none)
    == (runs >= 0 and every element: T { is_buildable(old stock, recipe, runs, element) })
  claim if result is some(built) {
    every element: T {
      built.count(element) == (old stock).count(element) + recipe.gain(element, runs)
    }
  }

  stock.build(recipe, runs) catch _ { return none }
  stock
}

spec fn is_buildable<T: Key + Copy + Owned>(
  stock: Bag<T>,
  recipe: Recipe<T>,
  runs: Int,
  element: T,
) -> Bool {
  recipe.need(element, runs) <= stock.count(element)
    and stock.count(element) + recipe.gain(element, runs) <= max_count
}

// A need is the least that I can start with and have enough when each run comes.
pub proof fn need_is_least<T: Key + Copy + Owned>(
  recipe: Recipe<T>,
  element: T,
  runs: Int,
  held: Int,
) {
  require held >= 0
  claim (held >= recipe.need(element, runs)) == every done in 0..runs {
    held + recipe.gain(element, done) >= recipe.uses.count(element)
  }
}

// Listing a bag gives away nothing about how it was built.
pub proof fn equal_bags_list_alike<T: Key + Ordered + Copy + Owned>(a: Bag<T>, b: Bag<T>) {
  require a == b
  claim a.entries() == b.entries()

  // Each list has all of the other's entries, and both are sorted.
  entries_are_shared(a, b, a.entries(), b.entries())
  entries_are_shared(b, a, b.entries(), a.entries())  // The same, the other way around.
  same_members_sorted(a.entries(), b.entries(), (x, y) => x.element < y.element)
}

proof fn entries_are_shared<T: Key + Copy + Owned>(
  a: Bag<T>,
  b: Bag<T>,
  of_a: [Entry<T>],
  of_b: [Entry<T>],
) {
  require every element: T { a.count(element) == b.count(element) }
  require a.has_each_entry_once(of_a), b.has_each_entry_once(of_b), b.has_none_missing_from(of_b)
  claim every entry in of_a { of_b.has(entry) }
}

// Nor does asking for the most common.
pub proof fn equal_bags_rank_alike<T: Key + Ordered + Copy + Owned>(
  a: Bag<T>,
  b: Bag<T>,
  limit: Int,
) {
  require a == b, limit >= 0
  claim a.most_common(limit) == b.most_common(limit)

  only_one_top(a, b, limit, a.most_common(limit), b.most_common(limit), (x, y) => x < y)
}

// Even with a faulty ordering, I never get two different answers from equal bags, unless it isn't
// transitive and the answers have over 16 places.
pub proof fn equal_bags_never_disagree<T: Key + Copy + Owned>(
  a: Bag<T>,
  b: Bag<T>,
  limit: Int,
  before: fn(T, T) -> Bool,
) {
  require a == b, limit <= 16 or a.hides_no_circle(before)
  claim if a.most_common_with(limit, before) returns of_a
      and b.most_common_with(limit, before) returns of_b {
    of_a == of_b
  }

  if a.most_common_with(limit, before) returns of_a
      and b.most_common_with(limit, before) returns of_b {
    prove every element: T { a.count(element) == b.count(element) }
    only_one_top(a, b, limit, of_a, of_b, before)
  }
}

proof fn only_one_top<T: Key + Copy + Owned>(
  a: Bag<T>,
  b: Bag<T>,
  limit: Int,
  of_a: [Entry<T>],
  of_b: [Entry<T>],
  before: fn(T, T) -> Bool,
) {
  require a == b, a.has_top(limit, of_a, before), b.has_top(limit, of_b, before)
  claim of_a == of_b

  prove every element: T { a.count(element) == b.count(element) }
  prove of_a.size == of_b.size

  rankings_start_alike(a, of_a, of_b, of_a.size, before)
}

// At the first place where two rankings differed, each one's entry would rank above the other's.
proof fn rankings_start_alike<T: Key + Copy + Owned>(
  a: Bag<T>,
  one: [Entry<T>],
  other: [Entry<T>],
  size: Int,
  before: fn(T, T) -> Bool,
) {
  require a.has_each_entry_once(one), a.is_ranking(one, before), size <= one.size
  require a.has_each_entry_once(other), a.is_ranking(other, before), size <= other.size
  claim every i in 0..size { one[i] == other[i] }

  if size > 0 {
    rankings_start_alike(a, one, other, size - 1, before)
    x = one[size - 1].element
    y = other[size - 1].element
    prove x == y or a.ranks_above(x, y, before)
    prove x == y or a.ranks_above(y, x, before)
  }
}

// The `_with` calls accept a total order for any bag, and follow it exactly.
pub proof fn total_order_suits_every_bag<T: Key + Copy + Owned>(
  a: Bag<T>,
  before: fn(T, T) -> Bool,
) {
  claim if is_total_order(before) { a.is_ordered_by(before) and a.hides_no_circle(before) }
}

// Generic code is only proved for the types that it's used with, and otherwise for Int. So these
// use every call and law with both Int and Text.
pub fn use_with_int_and_text(number: Int, word: Text) {
  use_everything(number)
  use_everything(word)
}

// The same goes for closures. A set of pairs can stand for any ordering of a bag, however faulty.
pub fn use_with_any_ordering(
  numbers: Bag<Int>,
  number_order: Set<(Int, Int)>,
  words: Bag<Text>,
  word_order: Set<(Text, Text)>,
  limit: Int,
) {
  use_ordering(numbers, limit, (x, y) => number_order.has((x, y)))
  use_ordering(words, limit, (x, y) => word_order.has((x, y)))
}

fn use_ordering<T: Key + Copy + Owned>(a: Bag<T>, limit: Int, before: fn(T, T) -> Bool) {
  _ = (a.entries_with(before), a.most_common_with(limit, before))

  // These steps are only here to have the laws proved for this ordering.
  proof {
    equal_bags_never_disagree(a, a, 1, before)
    total_order_suits_every_bag(a, before)
  }
}

fn use_everything<T: Key + Ordered + Copy + Owned>(element: T) {
  var a = Bag<T>.of([element])
  b = Bag<T>.of_counts([(element, 2)])
  a.add(element)
  _ = a.remove(element)
  c = a.sum(b).union(b).intersection(a).difference(b)
  _ = (c.has(element), c.is_empty(), c.total(), c.fits_in(a), c.entries(), c.most_common(1))
  _ = (c.entries_with((x, y) => x > y), c.most_common_with(1, (x, y) => x > y))
  recipe = Recipe { uses: b, makes: c }
  _ = (a.part_fill(b), a.times(2), a.count_kits(b), a.count_runs(recipe))
  _ = (order_shortfall_is_exact(a, b, c), build_shortfall_is_exact(a, recipe, 2, c))
  _ = (one_run_takes_and_then_puts(a, recipe), runs_follow_one_another(a, recipe, 2))
  _ = transfer_fills_and_then_receives(a, b, c)
  _ = part_transfer_part_fills_and_then_receives(a, b, c)
  var van = copy b
  transfers_lose_nothing(edit a, edit van, c, c.is_empty()) catch _ {}

  // No proof needs these steps, but without them the laws would only be proved for Int.
  proof {
    same_contents_are_equal(a, b)
    order_is_ignored(a, b)
    grouping_is_ignored(a, b, c)
    each_distributes_over_the_other(a, b, c)
    difference_undoes_sum(a, b)
    shortfall_is_what_is_missing(a, b)
    need_is_least(recipe, element, 2, 0)
    equal_bags_list_alike(a, a)
    equal_bags_rank_alike(a, a, 1)
    if a.has_exactly([element]) { bag.each_element_counts_once(a, [element]) }
  }
}

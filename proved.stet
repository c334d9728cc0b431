// The laws that relate several calls. This file is only here for its proofs, and the package's
// users can't import it.
import ./bag { Bag, Entry }

pub proof fn same_contents_are_equal<T: Key + Copy + Owned>(a: Bag<T>, b: Bag<T>) {
  claim (a == b) == every element: T { a.count(element) == b.count(element) }
}

pub proof fn order_is_ignored<T: Key + Copy + Owned>(a: Bag<T>, b: Bag<T>) {
  claim a.union(b) == b.union(a)
  claim a.intersection(b) == b.intersection(a)
}

pub proof fn grouping_is_ignored<T: Key + Copy + Owned>(a: Bag<T>, b: Bag<T>, c: Bag<T>) {
  claim a.union(b).union(c) == a.union(b.union(c))
  claim a.intersection(b).intersection(c) == a.intersection(b.intersection(c))
}

pub proof fn each_distributes_over_the_other<T: Key + Copy + Owned>(
  a: Bag<T>,
  b: Bag<T>,
  c: Bag<T>,
) {
  claim a.union(b.intersection(c)) == a.union(b).intersection(a.union(c))
  claim a.intersection(b.union(c)) == a.intersection(b).union(a.intersection(c))
}

pub proof fn difference_undoes_sum<T: Key + Copy + Owned>(a: Bag<T>, b: Bag<T>) {
  claim if a.sum(b) returns sum { sum.difference(b) == a }
}

// A warehouse is never told that it's short when it can fill the order, or the other way around.
// Buying what it's short of is always enough.
pub proof fn shortfall_is_what_is_missing<T: Key + Copy + Owned>(order: Bag<T>, stock: Bag<T>) {
  claim order.difference(stock).is_empty() == order.fits_in(stock)
  claim order.fits_in(stock.sum(order.difference(stock)))
}

// Listing a bag gives away nothing about how it was built.
pub proof fn equal_bags_list_alike<T: Key + Ordered + Copy + Owned>(a: Bag<T>, b: Bag<T>) {
  require a == b
  claim a.entries() == b.entries()

  // Each list has all of the other's entries, and both are sorted.
  entries_are_shared(a, b, a.entries(), b.entries())
  entries_are_shared(b, a, b.entries(), a.entries())
  same_members_sorted(a.entries(), b.entries(), (x, y) => x.element < y.element)
}

proof fn entries_are_shared<T: Key + Copy + Owned>(
  a: Bag<T>,
  b: Bag<T>,
  of_a: [Entry<T>],
  of_b: [Entry<T>],
) {
  require every element: T { a.count(element) == b.count(element) }
  require a.agrees_with(of_a), b.agrees_with(of_b), b.is_all_in(of_b)
  claim every entry in of_a { of_b.has(entry) }
}

// Generic code is only proved for the types that it's used with, and otherwise for Int. So these
// use every call and law with both Int and Text.
pub fn use_with_int_and_text(number: Int, word: Text) {
  use_everything(number)
  use_everything(word)
}

// The same goes for closures. A set of pairs can stand for any ordering of a bag, however faulty.
pub fn use_with_any_ordering(
  numbers: Bag<Int>,
  number_order: Set<(Int, Int)>,
  words: Bag<Text>,
  word_order: Set<(Text, Text)>,
  limit: Int,
) {
  use_ordering(numbers, limit, (x, y) => number_order.has((x, y)))
  use_ordering(words, limit, (x, y) => word_order.has((x, y)))
}

fn use_ordering<T: Key + Copy + Owned>(a: Bag<T>, limit: Int, before: fn(T, T) -> Bool) {
  _ = (a.entries_with(before), a.most_common_with(limit, before))
}

fn use_everything<T: Key + Ordered + Copy + Owned>(element: T) {
  var a = Bag<T>.of([element])
  b = Bag<T>.of_counts([(element, 2)])
  a.add(element)
  _ = a.remove(element)
  c = a.sum(b).union(b).intersection(a).difference(b)
  _ = (c.has(element), c.is_empty(), c.total(), c.fits_in(a), c.entries(), c.most_common(1))
  _ = (c.entries_with((x, y) => x > y), c.most_common_with(1, (x, y) => x > y))

  // No proof needs these steps, but without them the laws would only be proved for Int.
  proof {
    same_contents_are_equal(a, b)
    order_is_ignored(a, b)
    grouping_is_ignored(a, b, c)
    each_distributes_over_the_other(a, b, c)
    difference_undoes_sum(a, b)
    shortfall_is_what_is_missing(a, b)
    equal_bags_list_alike(a, a)
    if a.has_exactly([element]) { bag.each_element_counts_once(a, [element]) }
  }
}

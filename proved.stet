// Has the package's claims proved, along with the laws in laws/, which relate several calls. None
// of this runs, and the package's users can't import it.
//
// A law is a `proof fn` if its claim can make the calls itself. A claim can't make a call that
// edits a bag, so a law about one is an ordinary function that makes the calls. It returns whether
// the law held, and claims that it always does, unless the claim can just compare the bags with
// their old selves.
//
// Generic code is only proved for the types and closures that it's used with, and otherwise for
// Int. That's the only job of the `use_` functions, so add each new call or law to one of them.
import ./bag { Bag, Entry, Recipe, Refusal, Short, is_total_order, max_count }

part laws/builds, laws/combining, laws/listing, laws/orders, laws/transfers

pub fn use_with_int_and_text(number: Int, word: Text) {
  use_element(number)
  use_element(word)
}

// A set of pairs can stand for any ordering of a bag, however faulty.
pub fn use_with_any_ordering(
  numbers: Bag<Int>,
  number_order: Set<(Int, Int)>,
  words: Bag<Text>,
  word_order: Set<(Text, Text)>,
  limit: Int,
) {
  use_ordering(numbers, limit, (x, y) => number_order.has((x, y)))
  use_ordering(words, limit, (x, y) => word_order.has((x, y)))
}

fn use_ordering<T: Key + Copy + Owned>(a: Bag<T>, limit: Int, before: fn(T, T) -> Bool) {
  _ = (a.entries_with(before), a.most_common_with(limit, before))
  use_ordering_laws(a, before)
}

fn use_element<T: Key + Ordered + Copy + Owned>(element: T) {
  a = Bag<T>.of([element])
  b = Bag<T>.of_counts([(element, 2)])
  use_counting_calls(a, element)
  use_combining_calls(a, b)
  use_listing_calls(a)
  use_warehouse_calls(a, b)

  use_combining_laws(a, b, b)
  use_listing_laws(a)
  use_order_laws(a, b, b)
  use_transfer_laws(a, b, b)
  use_build_laws(a, Recipe { uses: a, makes: b }, b, element)
}

fn use_counting_calls<T: Key + Copy + Owned>(take a: Bag<T>, element: T) {
  a.add(element)
  _ = a.remove(element)
  _ = (a.count(element), a.has(element), a.is_empty(), a.distinct_count(), a.total())

  // No proof needs this step, but without it bag.stet's one law would only be proved for Int.
  proof {
    if a.has_exactly([element]) { bag.each_element_counts_once(a, [element]) }
  }
}

fn use_combining_calls<T: Key + Copy + Owned>(a: Bag<T>, b: Bag<T>) {
  _ = (a.sum(b), a.times(2), a.union(b), a.intersection(b), a.difference(b), a.fits_in(b))
}

fn use_listing_calls<T: Key + Ordered + Copy + Owned>(a: Bag<T>) {
  _ = (a.entries(), a.most_common(1))
  _ = (a.entries_with((x, y) => x > y), a.most_common_with(1, (x, y) => x > y))
}

// The laws use the warehouse's other calls.
fn use_warehouse_calls<T: Key + Copy + Owned>(stock: Bag<T>, kit: Bag<T>) {
  _ = (stock.count_kits(kit), stock.count_runs(Recipe { uses: kit, makes: stock }))
}

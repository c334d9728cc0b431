// Runs each call on bags of a million distinct elements, and prints how long it took. The counts
// are so large that any work for each copy would never finish.
import bag { Bag, Recipe, Refusal, Short, max_count }

const million = 1_000_000
const trillion = 1_000_000_000_000

// How many different elements a large bag has.
const distinct = million
const half = distinct / 2

// A call on large bags takes well under a second, so this only catches a cost of the wrong order.
const time_limit = 20s

// All the repeats of a cheap call take about 10 ms. If it went through a million elements, or the
// room for them, they'd take ten seconds or more.
const repeats = 100_000
const repeats_time_limit = 2s

data WrongAnswer { call: Text }
data TooSlow { call: Text }

fn timed(call: Str, is_right: fn() -> Bool fails Refusal | Short<Text> | bag.TiedElements) {
  start = Clock.monotonic()
  if not is_right() { fail WrongAnswer { call } }
  elapsed = Clock.monotonic() - start
  Console.print("{call}: {elapsed.ms()} ms")
  if elapsed > time_limit { fail TooSlow { call } }
}

// Gives up as soon as the time is over, since a call of the wrong cost could go on for hours.
fn repeated(call: Str, is_right: fn() -> Bool fails Refusal | Short<Text>) {
  start = Clock.monotonic()
  for _ in 0..repeats {
    if not is_right() { fail WrongAnswer { call } }
    if Clock.monotonic() - start > repeats_time_limit { fail TooSlow { call } }
  }

  Console.print("{call}, {repeats.with_commas()} times: {(Clock.monotonic() - start).ms()} ms")
}

fn name_of(number: Int) -> Text { "part {number.zero_pad(7)}" }

// The elements are added out of order, and all their counts tie.
fn add_parts(edit parts: Bag<Text>, first: Int, copies: Int) {
  for i in 0..distinct { parts.add(name_of(first + i * 7919 % distinct), copies) }
}

fn three_parts(first: Int, copies: Int) -> Bag<Text> {
  Bag<Text>.of_counts(List.filled_by(3, i => (name_of(first + i), copies)))
}

fn time_making(a: Bag<Text>) {
  names = List.filled_by(distinct, i => name_of(i))
  timed("of", () => Bag<Text>.of(names).total() == distinct)
  timed("of_counts", () => Bag<Text>.of_counts(names.map(name => (name, trillion))) == a)
}

fn time_combining(a: Bag<Text>, b: Bag<Text>) {
  timed("sum", () => a.sum(b).total() == i128(distinct) * 3 * trillion)
  timed("union", () => a.union(b).total() == i128(half) * 5 * trillion)
  timed("intersection", () => a.intersection(b).total() == i128(half) * trillion)
  timed("difference", () => b.difference(a).total() == i128(half) * 3 * trillion)
  timed("fits_in", () => a.fits_in(a) and not a.fits_in(b))
  timed("==", () => a == a and a != b)
}

fn time_listing(a: Bag<Text>) {
  timed("entries", () => a.entries()[half].element == name_of(half))
  timed("print", () => "{a}".ends_with(`"part 0999999": 1000000000000}`))
  timed("print entries", () => "{a.entries()}".ends_with(`"part 0999999", count: 1000000000000 }]`))
  timed("most_common of 10", () => a.most_common(10)[9].element == name_of(9))
  timed("most_common of all", () => a.most_common(distinct)[half].element == name_of(half))
  timed("entries_with", () => a.entries_with((x, y) => x > y)[half].element == name_of(half - 1))
  timed("most_common_with of 10", () => {
    a.most_common_with(10, (x, y) => x < y)[9].element == name_of(9)
  })

  timed("most_common_with of 10, by <=", () => {
    a.most_common_with(10, (x, y) => x <= y)[9].element == name_of(9)
  })

  // Only a limit in between would show a cost of n times k.
  timed("most_common_with of 50,000", () => {
    a.most_common_with(50_000, (x, y) => x < y)[49_999].element == name_of(49_999)
  })

  timed("most_common_with of all", () => {
    a.most_common_with(distinct, (x, y) => x < y)[half].element == name_of(half)
  })
}

fn time_small_against_large(a: Bag<Text>) {
  order = Bag<Text>.of([name_of(1), name_of(2)])
  repeated("small fits_in large", () => order.fits_in(a))
  repeated("small difference large", () => order.difference(a).is_empty())
  repeated("small intersection large", () => order.intersection(a) == order)
  repeated("large intersection small", () => a.intersection(order) == order)
  repeated("lookups in large", () => {
    a.count(name_of(half)) == trillion and not a.has("") and a.distinct_count() == distinct
  })

  // This is the time that the warehouse's calls should be like.
  three = three_parts(0, 5)
  repeated("large intersection of three", () => a.intersection(three) == three)
}

// The stock has a trillion of each part, and ends as it began.
fn time_orders(edit stock: Bag<Text>) {
  order = three_parts(0, 5)
  repeated("fill", () => {
    stock.fill(order)
    true
  })

  repeated("part_fill", () => stock.part_fill(order) == order)
  if stock.count(name_of(0)) != trillion - 10 * repeats { fail WrongAnswer { call: "fill" } }

  delivery = order.times(2)
  repeated("receive", () => {
    stock.receive(delivery)
    true
  })

  if stock.count(name_of(0)) != trillion { fail WrongAnswer { call: "receive" } }

  // Here the stock gains and loses whole elements.
  new_parts = three_parts(distinct, 5)
  repeated("receive and fill of new parts", () => {
    stock.receive(new_parts)
    stock.fill(new_parts)
    stock.distinct_count() == distinct
  })

  too_many = three_parts(0, max_count)
  repeated("fill that's short", () => {
    stock.fill(too_many) catch short { return short.shortfall.distinct_count() == 3 }
    false
  })

  repeated("receive that overflows", () => {
    stock.receive(too_many) catch :overflow { return true }
    false
  })

  repeated("times", () => order.times(million).total() == 15 * million)
}

// The stock has a trillion of each part.
fn time_recipes(edit stock: Bag<Text>) {
  kit = three_parts(0, 5)
  recipe = Recipe { uses: kit, makes: three_parts(2, 5) }
  repeated("count_kits", () => stock.count_kits(kit) == :at_most(trillion / 5))
  repeated("count_runs", () => stock.count_runs(recipe) == :at_most(trillion / 5))

  greedy = Recipe { uses: three_parts(0, trillion), makes: kit }
  repeated("build that's short", () => {
    stock.build(greedy, million) catch Short(short) { return short.shortfall.distinct_count() == 3 }
    false
  })

  lavish = Recipe { uses: kit, makes: three_parts(2, max_count) }
  repeated("build that overflows", () => {
    stock.build(lavish, million) catch Refusal.overflow { return true }
    false
  })

  repeated("build", () => {
    stock.build(recipe, million)
    true
  })

  if stock.count(name_of(0)) != trillion / 2 or stock.count(name_of(4)) != trillion / 2 * 3 {
    fail WrongAnswer { call: "build" }
  }
}

// Each stock has a trillion of each part.
fn time_transfers(take source: Bag<Text>, take destination: Bag<Text>) {
  order = three_parts(0, 5)
  repeated("transfer_to", () => {
    source.transfer_to(edit destination, order)
    true
  })

  repeated("part_transfer_to", () => source.part_transfer_to(edit destination, order) == order)

  // The source has one of these parts, and lacks the other two.
  short_order = three_parts(distinct - 1, 5)
  repeated("transfer_to that's short", () => {
    source.transfer_to(edit destination, short_order) catch Short(short) {
      return short.shortfall.distinct_count() == 2
    }

    false
  })

  repeated("part_transfer_to that's short", () => {
    source.part_transfer_to(edit destination, short_order).total() == 5
  })

  moved = order.times(2 * repeats).total() + 5 * repeats
  if source.total() != i128(distinct) * trillion - moved
      or destination.total() != i128(distinct) * trillion + moved {
    fail WrongAnswer { call: "transfer_to" }
  }

  // Here both stocks gain and lose whole elements.
  new_parts = three_parts(distinct, 5)
  source.receive(new_parts)
  repeated("transfer_to of new parts, and part_transfer_to back", () => {
    source.transfer_to(edit destination, new_parts)
    destination.part_transfer_to(edit source, new_parts) == new_parts
  })

  destination.receive(three_parts(distinct, max_count))
  repeated("transfer_to that overflows", () => {
    source.transfer_to(edit destination, new_parts) catch Refusal.overflow { return true }
    false
  })

  repeated("part_transfer_to that overflows", () => {
    _ = source.part_transfer_to(edit destination, new_parts) catch :overflow { return true }
    false
  })
}

// An order can be as large as the stock.
fn time_large_orders(a: Bag<Text>, b: Bag<Text>) {
  var stock = copy a
  timed("receive a million", () => {
    stock.receive(b)
    stock.total() == i128(distinct) * 3 * trillion
  })

  timed("fill a million", () => {
    stock.fill(b)
    stock == a
  })

  timed("times of a million", () => a.times(million).total() == i128(distinct) * million * trillion)
  timed("count_kits of a million", () => b.count_kits(b) == :at_most(1))
  timed("build of a million", () => {
    stock.build(Recipe { uses: a, makes: b }, 1)
    stock == b
  })

  timed("part_fill a million", () => stock.part_fill(a).total() == i128(half) * trillion)
}

fn time_large_transfers(a: Bag<Text>, b: Bag<Text>) {
  var stock = copy a
  var van = Bag<Text>.new()
  timed("transfer_to of a million", () => {
    stock.transfer_to(edit van, a)
    stock.is_empty() and van == a
  })

  timed("part_transfer_to of a million", () => {
    van.part_transfer_to(edit stock, b).total() == i128(half) * trillion
  })
}

fn time_emptying(take a: Bag<Text>) {
  timed("remove each", () => {
    for i in 0..distinct { _ = a.remove(name_of(i), trillion) }
    a.is_empty()
  })

  // A bag's past size mustn't matter. If this one kept its room, these would take a thousand times
  // as long.
  a.add(name_of(1))
  order = Bag<Text>.of([name_of(1), name_of(2)])
  repeated("union of the emptied bag", () => a.union(order) == order)
}

fn main() {
  // Bag a has a trillion of each of its parts, and b has two trillion. They share half of them.
  var a = Bag<Text>.new(), b = Bag<Text>.new()
  add_parts(edit b, half, 2 * trillion)
  timed("add each", () => {
    add_parts(edit a, 0, trillion)
    a.distinct_count() == distinct
  })

  time_making(a)
  time_combining(a, b)
  time_listing(a)
  time_small_against_large(a)

  var stock = copy a
  time_orders(edit stock)
  time_recipes(edit stock)
  time_transfers(a, a)

  time_large_orders(a, b)
  time_large_transfers(a, b)
  time_emptying(a)
}

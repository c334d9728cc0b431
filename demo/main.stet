// A program that uses the package: a word game, a warehouse's reports, and then a day of its work.
import bag { Bag, Recipe, Short }

fn play_word(tiles: Str, word: Str) {
  rack = Bag<Char>.of(tiles.char_list())
  letters = Bag<Char>.of(word.char_list())
  if letters.fits_in(rack) {
    Console.print("{tiles} spells {word}, and leaves {rack.difference(letters)}")
  } else {
    Console.print("{tiles} can't spell {word} without {letters.difference(rack)}")
  }
}

fn run_warehouse() {
  var stock = Bag<Text>.of_counts([("bolt", 5_000_000_000), ("nut", 40), ("washer", 40)])
  order = Bag<Text>.of_counts([("bolt", 100), ("nut", 100), ("hinge", 2)])
  Console.print("The order is short of {order.difference(stock)}")
  Console.print("We can ship {order.intersection(stock)}")

  stock.add("nut", -5) catch refusal { Console.print("Refused: {refusal}") }
  for entry in stock.most_common(2) { Console.print("In stock: {entry.count} of {entry.element}") }

  restocked = stock.sum(order.difference(stock))
  labels = restocked.entries_with(is_shorter).map(entry => entry.element)
  Console.print("After a delivery, the shelves hold {labels.join(", ")}")
  for entry in order.most_common_with(1, is_shorter) {
    Console.print("Pack first: {entry.count} of {entry.element}")
  }
}

// Names of one length are in alphabetical order, so that no two tie.
fn is_shorter(a: Text, b: Text) -> Bool { a.size < b.size or (a.size == b.size and a < b) }

fn parts(pairs: [(Text, Int)]) -> Bag<Text> { Bag<Text>.of_counts(pairs) }

fn work_a_day() {
  var stock = parts([("bolt", 10), ("jig", 1), ("nut", 4)])
  Console.print("The day starts with {stock}")

  stock.fill(parts([("bolt", 2)]))
  order = parts([("bolt", 2), ("hinge", 2)])
  stock.fill(order) catch short {
    Console.print("The second order is {short}, so we ship {stock.part_fill(order)}")
  }

  kit = parts([("bolt", 2), ("nut", 1)])
  Console.print("Repair kits that we could pack: {stock.count_kits(kit)}")
  stock.receive(kit.times(2))

  // Each run hands the jig back, so one is enough.
  brackets = Recipe {
    uses: parts([("bolt", 2), ("jig", 1), ("nut", 1)]),
    makes: parts([("bracket", 1), ("jig", 1)]),
  }

  Console.print("Brackets that we could build after a delivery: {stock.count_runs(brackets)}")
  stock.build(brackets, 8) catch Short(short) {
    Console.print("To build 8, we buy {short.shortfall}")
    stock.receive(short.shortfall)
    stock.build(brackets, 8)
  }

  var van = parts([("bracket", 1)])
  stock.transfer_to(edit van, parts([("bracket", 5)]))
  Console.print("After loading, the van holds {van}")

  Console.print("The day ends with {stock}")
}

fn main() {
  play_word("retlest", "street")
  play_word("retlest", "stress")
  run_warehouse()
  work_a_day()
}

// Tries types of element that the proofs don't cover.
import bag { Bag }
import ./helpers { pairs_of }

test "most_common agrees with counting and sorting a list" (items: List<u8>, limit: u8) {
  ranked = items.sorted()
    .chunks_by(item => item)
    .map(run => (run[0], Int(run.size)))
    .sorted_by(pair => -pair.1)
  top = Bag<u8>.of(items).most_common(limit)
  expect pairs_of(top) == ranked.first_items(limit)
}

// A record is ordered by its fields, from first to last.
data Part { shelf: Int, name: Text }
Part is Ordered

test "the elements can be the user's own records" {
  washer = Part { shelf: 1, name: "washer" }
  bolt = Part { shelf: 2, name: "bolt" }
  expect Bag<Part>.of([bolt, washer]).most_common(2).map(entry => entry.element) == [washer, bolt]
}

type Price = Decimal(2)

test "Decimals that are written differently are one element" {
  prices = Bag<Price>.of([1.5, 1.50, 0.25, 10])
  expect "{prices}" == `{0.25: 1, 1.50: 2, 10.00: 1}`
  expect pairs_of(prices.most_common(2)) == [(1.50, 2), (0.25, 1)]
}

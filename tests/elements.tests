// Tries types of element that the proofs don't cover.
import bag { Bag }
import ./helpers { pairs_of }

type Price = Decimal(2)

test "Decimals that are written differently are one element" {
  prices = Bag<Price>.of([1.5, 1.50, 0.25, 10])
  expect "{prices}" == `{0.25: 1, 1.50: 2, 10.00: 1}`
  expect pairs_of(prices.most_common(2)) == [(1.50, 2), (0.25, 1)]
}

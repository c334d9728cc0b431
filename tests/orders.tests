// Checks the calls that move whole bags in and out of a stock.
import bag { Bag, max_count }

fn parts(pairs: [(Text, Int)]) -> Bag<Text> { Bag<Text>.of_counts(pairs) }

fn small_stock() -> Bag<Text> { parts([("bolt", 10), ("nut", 4), ("washer", 6)]) }

test "a delivery is added to the stock" {
  var stock = parts([("bolt", 7), ("washer", 6)])
  stock.receive(parts([("bolt", 3), ("nut", 4)]))
  expect stock == small_stock()
  stock.receive(parts([]))
  expect stock == small_stock()
}

test "a delivery that would overflow changes nothing, in whatever order it was put together" {
  var lines: List<(Text, Int)> = [("bolt", 5), ("hinge", 1), ("nut", 2), ("washer", 5)]
  for i in 1..4 { lines.swap(i, each(0..=i)) }
  var stock = parts([("bolt", 1), ("nut", max_count - 1), ("washer", 1)])
  expect stock.receive(parts(lines)) fails :overflow
  expect stock == parts([("bolt", 1), ("nut", max_count - 1), ("washer", 1)])

  stock.receive(parts([("bolt", 5), ("hinge", 1), ("nut", 1), ("washer", 5)]))
  expect stock == parts([("bolt", 6), ("hinge", 1), ("nut", max_count), ("washer", 6)])
}

test "a stock can receive itself" {
  var stock = small_stock()
  stock.receive(stock)
  expect stock == parts([("bolt", 20), ("nut", 8), ("washer", 12)])
}

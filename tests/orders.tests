// Checks the calls that move whole bags in and out of a stock.
import bag { Bag, Short, max_count }
import ./helpers { parts, small_stock }

test "a delivery is added to the stock" {
  var stock = parts([("bolt", 7), ("washer", 6)])
  stock.receive(parts([("bolt", 3), ("nut", 4)]))
  expect stock == small_stock()
  stock.receive(parts([]))
  expect stock == small_stock()
}

test "a delivery that would overflow changes nothing, in whatever order it was put together" {
  var lines: List<(Text, Int)> = [("bolt", 5), ("hinge", 1), ("nut", 2), ("washer", 5)]
  for i in 1..4 { lines.swap(i, each(0..=i)) }
  var stock = parts([("bolt", 1), ("nut", max_count - 1), ("washer", 1)])
  expect stock.receive(parts(lines)) fails :overflow
  expect stock == parts([("bolt", 1), ("nut", max_count - 1), ("washer", 1)])

  stock.receive(parts([("bolt", 5), ("hinge", 1), ("nut", 1), ("washer", 5)]))
  expect stock == parts([("bolt", 6), ("hinge", 1), ("nut", max_count), ("washer", 6)])
}

test "a stock can receive itself" {
  var stock = small_stock()
  stock.receive(stock)
  expect stock == parts([("bolt", 20), ("nut", 8), ("washer", 12)])
}

test "filling an order takes it out of the stock, and receiving it puts it back" {
  order = parts([("bolt", 3), ("nut", 4)])
  var stock = small_stock()
  stock.fill(order)
  expect stock == parts([("bolt", 7), ("washer", 6)]) and stock.distinct_count() == 2
  stock.receive(order)
  expect stock == small_stock()
}

test "an order can be for nothing, or for the whole stock" {
  var stock = small_stock()
  stock.fill(parts([]))
  expect stock == small_stock()
  if each(true, false) { stock.fill(small_stock()) } else { stock.fill(stock) }
  expect stock.is_empty()
}

test "an order that's short is refused with its whole shortfall, and changes nothing" {
  order = parts([("bolt", 3), ("hinge", 2), ("nut", 9)])
  var stock = small_stock()
  expect stock.fill(order) fails Short(_)
  stock.fill(order) catch short {
    expect short.shortfall == parts([("hinge", 2), ("nut", 5)])
    expect "{short}" == `short of {"hinge": 2, "nut": 5}`
  }

  expect stock == small_stock()
}

test "part-filling takes as much of an order as there is" {
  var stock = small_stock()
  expect stock.part_fill(parts([])).is_empty()
  expect stock == small_stock()
  taken = stock.part_fill(parts([("bolt", 3), ("hinge", 2), ("nut", 9)]))
  expect taken == parts([("bolt", 3), ("nut", 4)])
  expect stock == parts([("bolt", 7), ("washer", 6)])
}

test "a stock can be part-filled with itself as the order" {
  var stock = parts([("bolt", 10), ("nut", 4)])
  expect stock.part_fill(stock) == parts([("bolt", 10), ("nut", 4)])
  expect stock.is_empty()
}

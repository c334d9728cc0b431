test "a bag counts what's added and removed" {
  var stock = Bag<Text>.new()
  stock.add("bolt", 5)
  stock.add("bolt")
  stock.add("nut", 2)
  expect stock.remove("bolt", 2) == 2
  expect stock.remove("nut") == 1
  expect stock.count("bolt") == 4 and stock.count("nut") == 1 and stock.count("washer") == 0
  expect stock.has("nut") and not stock.has("washer")
}

test "removing stops at zero, and says how many copies it took" {
  var stock = Bag<Text>.new()
  stock.add("bolt", 3)
  expect stock.remove("bolt", max_count) == 3
  expect stock.remove("bolt") == 0
  expect stock.counts.is_empty()
}

test "adding no copies stores nothing" {
  var stock = Bag<Text>.new()
  stock.add("bolt", 0)
  expect stock.counts.is_empty()
}

test "a negative quantity is refused, and changes nothing" {
  quantity = each(-1, Int.min_value())
  var stock = Bag<Text>.new()
  stock.add("bolt", 3)
  expect stock.add("bolt", quantity) fails :negative_quantity
  expect stock.remove("bolt", quantity) fails :negative_quantity
  expect stock.count("bolt") == 3
}

test "a count can reach the largest Int, but can't pass it" {
  var stock = Bag<Text>.new()
  stock.add("bolt", max_count - 1)
  expect stock.add("bolt", 2) fails :overflow
  stock.add("bolt")
  expect stock.add("bolt") fails :overflow
  stock.add("bolt", 0)
  expect stock.count("bolt") == 9_223_372_036_854_775_807
}

expect "{Refusal.negative_quantity}" == "a quantity can't be negative"

expect "{Refusal.overflow}"
  == "a bag can't hold more than 9223372036854775807 copies of one element"

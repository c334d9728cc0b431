// Checks the calls that move an order from one stock to another.
import bag { Bag, Refusal, Short, max_count }
import ./helpers { parts, small_stock }

fn van() -> Bag<Text> { parts([("bolt", 1), ("hinge", 2)]) }

test "a transfer moves an order, and transferring it back undoes that" {
  order = parts([("bolt", 3), ("nut", 4)])
  var source = small_stock(), destination = van()
  source.transfer_to(edit destination, order)
  expect source == parts([("bolt", 7), ("washer", 6)]) and source.distinct_count() == 2
  expect destination == parts([("bolt", 4), ("hinge", 2), ("nut", 4)])
  destination.transfer_to(edit source, order)
  expect source == small_stock() and destination == van()
}

test "a transfer that's short is refused, whatever the destination holds, and moves nothing" {
  order = parts([("bolt", 3), ("hinge", 2), ("nut", 9)])
  var source = small_stock(), destination = van()
  expect source.transfer_to(edit destination, order) fails Short(_)
  source.transfer_to(edit destination, order) catch Short(short) {
    expect short.shortfall == parts([("hinge", 2), ("nut", 5)])
  }

  expect source == small_stock() and destination == van()
}

test "a transfer can be of nothing, or of the whole stock" {
  var source = small_stock(), destination = van()
  source.transfer_to(edit destination, parts([]))
  expect source == small_stock() and destination == van()

  destination = parts([])
  source.transfer_to(edit destination, small_stock())
  expect source.is_empty() and destination == small_stock()
}

test "the order can be the source or the destination itself" {
  var source = small_stock(), destination = parts([("bolt", 1)])
  source.transfer_to(edit destination, destination)
  expect source.count("bolt") == 9 and destination == parts([("bolt", 2)])
  source.transfer_to(edit destination, source)
  expect source.is_empty() and destination == parts([("bolt", 11), ("nut", 4), ("washer", 6)])
}

test "a transfer that would overflow moves nothing, in whatever order it was put together" {
  var lines: List<(Text, Int)> = [("bolt", 3), ("nut", 2), ("washer", 6)]
  for i in 1..3 { lines.swap(i, each(0..=i)) }
  var source = small_stock(), destination = parts([("nut", max_count - 1)])
  expect source.transfer_to(edit destination, parts(lines)) fails Refusal.overflow
  expect source == small_stock() and destination == parts([("nut", max_count - 1)])

  source.transfer_to(edit destination, parts([("nut", 1)]))
  expect source.count("nut") == 3 and destination == parts([("nut", max_count)])
}

test "a transfer that's short and would also overflow is refused as short" {
  var source = small_stock(), destination = parts([("bolt", max_count)])
  expect source.transfer_to(edit destination, parts([("bolt", 1), ("nut", 5)])) fails Short(_)
  expect source == small_stock() and destination == parts([("bolt", max_count)])
}

test "a part-transfer moves as much of an order as the source has" {
  order = parts([("bolt", 3), ("hinge", 2), ("nut", 9)])
  var source = small_stock(), destination = van()
  expect source.part_transfer_to(edit destination, order) == parts([("bolt", 3), ("nut", 4)])
  expect source == parts([("bolt", 7), ("washer", 6)])
  expect destination == parts([("bolt", 4), ("hinge", 2), ("nut", 4)])

  expect source.part_transfer_to(edit destination, order) == parts([("bolt", 3)])
  expect source == parts([("bolt", 4), ("washer", 6)])
  expect destination == parts([("bolt", 7), ("hinge", 2), ("nut", 4)])
}

test "a part-transfer of nothing, or of what the source hasn't got, moves nothing" {
  var source = small_stock(), destination = van()
  order = if each(true, false) { parts([]) } else { parts([("hinge", 1)]) }
  expect source.part_transfer_to(edit destination, order).is_empty()
  expect source == small_stock() and destination == van()
}

test "a part-transfer's order can be the destination itself" {
  var source = parts([("bolt", 10), ("nut", 4)]), destination = parts([("bolt", 12), ("hinge", 2)])
  expect source.part_transfer_to(edit destination, destination) == parts([("bolt", 10)])
  expect source == parts([("nut", 4)]) and destination == parts([("bolt", 22), ("hinge", 2)])
}

test "a part-transfer that would overflow moves nothing, in whatever order it was put together" {
  var lines: List<(Text, Int)> = [("bolt", 3), ("nut", 9), ("washer", 6)]
  for i in 1..3 { lines.swap(i, each(0..=i)) }
  var source = small_stock(), destination = parts([("nut", max_count - 3)])
  expect source.part_transfer_to(edit destination, parts(lines)) fails :overflow
  expect source == small_stock() and destination == parts([("nut", max_count - 3)])
}

test "a part-transfer only needs room for what it moves, and not for all that was ordered" {
  order = parts([("hinge", 1), ("nut", max_count)])
  var source = small_stock(), destination = parts([("hinge", max_count), ("nut", max_count - 4)])
  expect source.part_transfer_to(edit destination, order) == parts([("nut", 4)])
  expect source == parts([("bolt", 10), ("washer", 6)])
  expect destination == parts([("hinge", max_count), ("nut", max_count)])
}

type Coin = penny | dime

test "coins, which have no order, can be transferred" {
  var till = Bag<Coin>.of_counts([(:penny, 5), (:dime, 2)]), safe = Bag<Coin>.of([:dime])
  till.transfer_to(edit safe, Bag<Coin>.of([:dime, :dime]))
  expect till == Bag<Coin>.of_counts([(:penny, 5)]) and safe == Bag<Coin>.of_counts([(:dime, 3)])
}

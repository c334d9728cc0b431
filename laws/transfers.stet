// The laws that tie a transfer to a fill and a delivery.

part of proved

// A transfer does just what a fill and then a delivery would, unless one of them would be refused.
// Then it gets that refusal, and neither stock changes.
pub fn transfer_fills_and_then_receives<T: Key + Copy + Owned>(
  source: Bag<T>,
  destination: Bag<T>,
  order: Bag<T>,
) -> Bool {
  claim succeeds and result

  var from = copy source, to = copy destination
  var filled = copy source, received = copy destination
  from.transfer_to(edit to, order) catch failure {
    if from != source or to != destination { return false }
    filled.fill(order) catch short {
      return failure is Short(same) and same.shortfall == short.shortfall
    }

    received.receive(order) catch refusal { return failure is Refusal(same) and same == refusal }
    return false
  }

  filled.fill(order) catch _ { return false }
  received.receive(order) catch _ { return false }
  from == filled and to == received
}

// The same goes for a part-transfer, where the delivery is what a part-fill took.
pub fn part_transfer_part_fills_and_then_receives<T: Key + Copy + Owned>(
  source: Bag<T>,
  destination: Bag<T>,
  order: Bag<T>,
) -> Bool {
  claim succeeds and result

  var from = copy source, to = copy destination
  var filled = copy source, received = copy destination
  taken = filled.part_fill(order)
  moved = from.part_transfer_to(edit to, order) catch failure {
    if from != source or to != destination { return false }
    received.receive(taken) catch refusal { return failure == refusal }
    return false
  }

  received.receive(taken) catch _ { return false }
  proof { same_contents_are_equal(moved, taken) }

  moved == taken and from == filled and to == received
}

// However a transfer or a part-transfer ends, no goods are lost or made up between the two stocks.
pub fn transfers_lose_nothing<T: Key + Copy + Owned>(
  edit source: Bag<T>,
  edit destination: Bag<T>,
  order: Bag<T>,
  is_whole: Bool,
) {
  claim every element: T {
    source.count(element) + destination.count(element)
      == (old source).count(element) + (old destination).count(element)
  }

  if is_whole {
    source.transfer_to(edit destination, order)
  } else {
    _ = source.part_transfer_to(edit destination, order)
  }
}

fn use_transfer_laws<T: Key + Copy + Owned>(
  take source: Bag<T>,
  take destination: Bag<T>,
  order: Bag<T>,
) {
  _ = transfer_fills_and_then_receives(source, destination, order)
  _ = part_transfer_part_fills_and_then_receives(source, destination, order)
  transfers_lose_nothing(edit source, edit destination, order, order.is_empty()) catch _ {}
}

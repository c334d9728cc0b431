// Moves whole bags in and out of a stock, in place.
//
// Each call goes through the bag that it's given, and never through the stock, which may be far
// larger. A failure doesn't undo an edit, so each checks every element before it changes any.

part of bag

// The stock hasn't enough. The shortfall has each element that's short, and by how many.
//
// This isn't a case of Refusal, since a new case would break every program that matches on one.
pub data Short<T: Key + Copy + Owned> { shortfall: Bag<T> }

// Adds a whole delivery to the stock, or none of it if any count would overflow.
pub fn Bag.receive(edit self, delivery: Bag<T>) fails Refusal {
  claim if every element: T {
    (old self).count(element) + delivery.count(element) <= max_count
  } {
    succeeds
  } else {
    fails :overflow
  }

  claim if succeeds {
    every element: T {
      @count(element) == (old self).count(element) + delivery.count(element)
    }
  }

  claim if fails { identical(self, old self) }

  if delivery.counts.any((element, count) => count > max_count - @count(element)) { fail :overflow }
  for element, count in delivery.counts { @set_count(element, @count(element) + count) }
}

// Takes a whole order out of the stock, or none of it if the stock is short.
pub fn Bag.fill(edit self, order: Bag<T>) fails Short<T> {
  claim succeeds == every element: T { order.count(element) <= (old self).count(element) }
  claim if succeeds {
    every element: T {
      @count(element) == (old self).count(element) - order.count(element)
    }
  }

  claim if fails Short(short) {
    every element: T {
      short.shortfall.count(element) == max(order.count(element) - @count(element), 0)
    }
  }

  claim if fails { identical(self, old self) }

  if not order.fits_in(self) { fail Short { shortfall: order.difference(self) } }
  @take_out(order)
}

// Takes as much of an order out of the stock as there is, and returns what it took.
pub fn Bag.part_fill(edit self, order: Bag<T>) -> Bag<T> {
  claim every element: T {
    result.count(element) == min(order.count(element), (old self).count(element))
      and @count(element) == (old self).count(element) - result.count(element)
  }

  taken = order.intersection(self)
  @take_out(order)
  taken
}

// Moves a whole order from this stock to the destination. Nothing moves if this stock is short, or
// failing that, if any of the destination's counts would overflow.
pub fn Bag.transfer_to(edit self, edit destination: Bag<T>, order: Bag<T>)
    fails Refusal | Short<T> {
  claim if any element: T { order.count(element) > (old self).count(element) } {
    fails Short(_)
  } else if any element: T {
    (old destination).count(element) + order.count(element) > max_count
  } {
    fails :overflow
  } else {
    succeeds
  }

  claim if succeeds {
    every element: T {
      @count(element) == (old self).count(element) - order.count(element)
        and destination.count(element) == (old destination).count(element) + order.count(element)
    }
  }

  claim if fails Short(short) {
    every element: T {
      short.shortfall.count(element) == max(order.count(element) - @count(element), 0)
    }
  }

  claim if fails {
    identical(self, old self) and identical(destination, old destination)
  }

  if not order.fits_in(self) { fail Short { shortfall: order.difference(self) } }

  // Receiving can be refused, so it has to come before anything leaves this stock.
  destination.receive(order)
  @take_out(order)
}

// Moves as much of an order to the destination as this stock has, and returns what it moved.
// Nothing moves if any of the destination's counts would overflow.
pub fn Bag.part_transfer_to(edit self, edit destination: Bag<T>, order: Bag<T>) -> Bag<T>
    fails Refusal {
  claim if every element: T {
    (old destination).count(element) + min(order.count(element), (old self).count(element))
      <= max_count
  } {
    succeeds
  } else {
    fails :overflow
  }

  claim if succeeds {
    every element: T {
      result.count(element) == min(order.count(element), (old self).count(element))
        and @count(element) == (old self).count(element) - result.count(element)
        and destination.count(element) == (old destination).count(element) + result.count(element)
    }
  }

  claim if fails {
    identical(self, old self) and identical(destination, old destination)
  }

  moved = order.intersection(self)
  destination.receive(moved)
  @take_out(moved)
  moved
}

// Does what `difference` does, in place.
fn Bag.take_out(edit self, order: Bag<T>) {
  claim every element: T {
    @count(element) == max((old self).count(element) - order.count(element), 0)
  }

  for element, count in order.counts { @set_count(element, max(@count(element) - count, 0)) }
}

// Moves whole bags in and out of a stock, in place.
//
// Each call goes through the bag that it's given, and never through the stock, which may be far
// larger. A failure doesn't undo an edit, so each checks every element before it changes any.

part of bag

// Adds a whole delivery to the stock, or none of it if any count would overflow.
pub fn Bag.receive(edit self, delivery: Bag<T>) fails Refusal {
  claim if every element: T {
    (old self).count(element) + delivery.count(element) <= max_count
  } {
    succeeds
  } else {
    fails :overflow
  }

  claim if succeeds {
    every element: T {
      @count(element) == (old self).count(element) + delivery.count(element)
    }
  }

  claim if fails { identical(self, old self) }

  if delivery.counts.any((element, count) => count > max_count - @count(element)) { fail :overflow }
  for element, count in delivery.counts { @set_count(element, @count(element) + count) }
}

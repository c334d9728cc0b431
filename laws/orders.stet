// The laws of an order's shortfall.

part of proved

// A warehouse is never told that it's short when it can fill the order, or the other way around.
// Buying what it's short of is always enough.
pub proof fn shortfall_is_what_is_missing<T: Key + Copy + Owned>(order: Bag<T>, stock: Bag<T>) {
  claim order.difference(stock).is_empty() == order.fits_in(stock)
  claim order.fits_in(stock.sum(order.difference(stock)))
}

// With its shortfall added to the stock, an order can be filled. With any less, it can't.
pub fn order_shortfall_is_exact<T: Key + Copy + Owned>(
  take stock: Bag<T>,
  order: Bag<T>,
  bought: Bag<T>,
) -> Bool {
  claim succeeds and result

  stock.fill(order) catch short {
    // Only buying more than the shortfall can be too much to receive.
    stock.receive(bought) catch _ { return not bought.fits_in(short.shortfall) }
    stock.fill(order) catch _ { return not short.shortfall.fits_in(bought) }
    return short.shortfall.fits_in(bought)
  }

  true
}

fn use_order_laws<T: Key + Copy + Owned>(stock: Bag<T>, order: Bag<T>, bought: Bag<T>) {
  _ = order_shortfall_is_exact(stock, order, bought)

  // No proof needs this step, but without it the law would only be proved for Int.
  proof { shortfall_is_what_is_missing(order, stock) }
}

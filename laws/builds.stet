// The laws that tie a build to its runs, one at a time.

part of proved

// A run is an order for what it uses, and then a delivery of what it makes.
pub fn one_run_takes_and_then_puts<T: Key + Copy + Owned>(
  stock: Bag<T>,
  recipe: Recipe<T>,
) -> Bool {
  claim succeeds and result

  var by_hand = copy stock
  by_hand.fill(recipe.uses) catch _ { return after_build(stock, recipe, 1) is none }
  by_hand.receive(recipe.makes) catch _ { return after_build(stock, recipe, 1) is none }
  after_build(stock, recipe, 1) is some(built) and built == by_hand
}

// Building n runs leaves just what building one run n times would, and succeeds exactly when all of
// those would.
pub fn runs_follow_one_another<T: Key + Copy + Owned>(
  stock: Bag<T>,
  recipe: Recipe<T>,
  runs: Int,
) -> Bool {
  require runs >= 0
  claim succeeds and result

  var one_by_one = copy stock
  for done in 0..runs {
    invariant every element: T {
      is_buildable(stock, recipe, done, element)
        and one_by_one.count(element) == stock.count(element) + recipe.gain(element, done)
    }

    // The next run asks just what building one more at once would, and that's no more than all do.
    prove every element: T {
      is_buildable(one_by_one, recipe, 1, element) == is_buildable(stock, recipe, done + 1, element)
    }

    prove every element: T {
      if is_buildable(stock, recipe, runs, element) {
        is_buildable(stock, recipe, done + 1, element)
      }
    }

    one_by_one =
      after_build(one_by_one, recipe, 1) else return after_build(stock, recipe, runs) is none
  }

  after_build(stock, recipe, runs) is some(at_once) and at_once == one_by_one
}

// A need is the least that I can start with and have enough when each run comes.
pub proof fn need_is_least<T: Key + Copy + Owned>(
  recipe: Recipe<T>,
  element: T,
  runs: Int,
  held: Int,
) {
  require held >= 0
  claim (held >= recipe.need(element, runs)) == every done in 0..runs {
    held + recipe.gain(element, done) >= recipe.uses.count(element)
  }
}

// With its shortfall added to the stock, a build is no longer short, though it may still overflow.
// With any less, it's still short.
pub fn build_shortfall_is_exact<T: Key + Copy + Owned>(
  take stock: Bag<T>,
  recipe: Recipe<T>,
  runs: Int,
  bought: Bag<T>,
) -> Bool {
  claim succeeds and result

  shortfall = shortfall_of(stock, recipe, runs) else return true
  stock.receive(bought) catch _ { return not bought.fits_in(shortfall) }
  (shortfall_of(stock, recipe, runs) is none) == shortfall.fits_in(bought)
}

fn use_build_laws<T: Key + Copy + Owned>(
  stock: Bag<T>,
  recipe: Recipe<T>,
  bought: Bag<T>,
  element: T,
) {
  _ = one_run_takes_and_then_puts(stock, recipe)
  _ = runs_follow_one_another(stock, recipe, 2)
  _ = build_shortfall_is_exact(stock, recipe, 2, bought)

  // No proof needs this step, but without it the law would only be proved for Int.
  proof { need_is_least(recipe, element, 2, 0) }
}

// The rest are helpers for the laws above.

fn after_build<T: Key + Copy + Owned>(take stock: Bag<T>, recipe: Recipe<T>, runs: Int) -> Bag<T>? {
  claim (result is not none)
    == (runs >= 0 and every element: T { is_buildable(old stock, recipe, runs, element) })
  claim if result is some(built) {
    every element: T {
      built.count(element) == (old stock).count(element) + recipe.gain(element, runs)
    }
  }

  stock.build(recipe, runs) catch _ { return none }
  stock
}

spec fn is_buildable<T: Key + Copy + Owned>(
  stock: Bag<T>,
  recipe: Recipe<T>,
  runs: Int,
  element: T,
) -> Bool {
  recipe.need(element, runs) <= stock.count(element)
    and stock.count(element) + recipe.gain(element, runs) <= max_count
}

fn shortfall_of<T: Key + Copy + Owned>(
  take stock: Bag<T>,
  recipe: Recipe<T>,
  runs: Int,
) -> Bag<T>? {
  stock.build(recipe, runs) catch failure {
    if failure is Short(short) { return short.shortfall }
  }

  none
}

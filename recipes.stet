// Works out many runs of a recipe at once.
//
// Every run changes an element's count by the same amount. So if any run is short of it, the first
// or the last is, and no call has to look at those in between.

part of bag

// A run takes out all that it uses, and then puts in what it makes. An element may be in both.
pub data Recipe<T: Key + Copy + Owned> { uses: Bag<T>, makes: Bag<T> }

// How many runs, or kits, a stock allows.
pub type Limit = at_most(Int) | no_limit

Limit is Shown {
  fn text(self) -> Text {
    match self {
      :at_most(runs) => "at most {runs}"
      :no_limit => "no limit"
    }
  }
}

// Builds all the runs, one after another, or none of them.
pub fn Bag.build(edit self, recipe: Recipe<T>, runs: Int) fails Refusal | Short<T> {
  spec before = old self

  claim if runs < 0 {
    fails :negative_quantity
  } else if any element: T { recipe.need(element, runs) > max_count } {
    fails :overflow
  } else if any element: T { recipe.need(element, runs) > before.count(element) } {
    fails Short(_)
  } else if any element: T {
    before.count(element) + recipe.gain(element, runs) > max_count
  } {
    fails :overflow
  } else {
    succeeds
  }

  claim if succeeds {
    every element: T {
      @count(element) == before.count(element) + recipe.gain(element, runs)
    }
  }

  claim if fails Short(short) {
    every element: T {
      short.shortfall.count(element) == max(recipe.need(element, runs) - before.count(element), 0)
    }
  }

  claim if fails { identical(self, before) }

  if runs < 0 { fail Refusal.negative_quantity }
  if runs == 0 { return }

  shortfall = @shortfall_for(recipe, runs)
  if not shortfall.is_empty() { fail Short { shortfall } }

  // Only the net change is made, since all that the runs use or make may be more than a bag can
  // hold. No element is in both of these, and what's used up is never more than the need.
  used_up = recipe.uses.difference(recipe.makes).times(runs)
  gained = recipe.makes.difference(recipe.uses).times(runs)

  // This is the last step that can be refused, so it has to be the first to change the stock.
  @receive(gained)
  @take_out(used_up)
}

// Returns what the stock lacks for the runs. A need that no bag could hold is an overflow.
fn Bag.shortfall_for(self, recipe: Recipe<T>, runs: Int) -> Bag<T> fails Refusal {
  require runs > 0
  claim if any element: T { recipe.need(element, runs) > max_count } {
    fails :overflow
  } else {
    succeeds and every element: T {
      result.count(element) == max(recipe.need(element, runs) - @count(element), 0)
    }
  }

  var shortfall = Bag<T>.new()
  for element, used in recipe.uses.counts {
    used_up = max(used - recipe.makes.count(element), 0)
    need = used + i128(runs - 1) * used_up
    if need > max_count { fail :overflow }
    if need > @count(element) { shortfall.set_count(element, Int(need) - @count(element)) }
  }

  shortfall
}

// Returns the most runs for which none is short, even if what they make would overflow.
pub fn Bag.count_runs(self, recipe: Recipe<T>) -> Limit {
  claim if result is :at_most(most) { most >= 0 }
  claim every runs: Int {
    result.allows(runs) == every element: T { recipe.need(element, runs) <= @count(element) }
  }

  var limit = Limit.no_limit
  for element, used in recipe.uses.counts {
    invariant every runs: Int {
      limit.allows(runs) == every key: T { _rest.has(key) or recipe.need(key, runs) <= @count(key) }
    }

    limit = limit.lower(limit_of_one(@count(element), used, recipe.makes.count(element)))
  }

  limit
}

// Returns how many times a kit fits in the stock. An empty kit has no limit.
pub fn Bag.count_kits(self, kit: Bag<T>) -> Limit {
  claim if result is :at_most(most) { most >= 0 }
  claim every kits: Int {
    result.allows(kits) == every element: T { kit.count(element) * kits <= @count(element) }
  }

  @count_runs(Recipe { uses: kit, makes: Bag<T>.new() })
}

// Returns how many runs there's enough of one element for.
fn limit_of_one(held: Int, used: Count, made: Int) -> Limit {
  require held >= 0, made >= 0
  claim if result is :at_most(most) { most >= 0 }
  claim every runs: Int { result.allows(runs) == (need_of(used, made, runs) <= held) }

  if held < used { return :at_most(0) }
  if made >= used { return :no_limit }
  :at_most(1 + (held - used) / (used - made))
}

fn Limit.lower(self, other: Limit) -> Limit {
  :at_most(mine) = self else return other
  :at_most(theirs) = other else return self
  :at_most(min(mine, theirs))
}

pub spec fn Limit.allows(self, runs: Int) -> Bool {
  match self {
    :at_most(most) => runs <= most
    :no_limit => true
  }
}

// The least of an element that the stock must start with for no run to be short of it: what the
// last run uses, and what the earlier ones use up for good.
pub spec fn Recipe.need(self, element: T, runs: Int) -> Int {
  need_of(@uses.count(element), @makes.count(element), runs)
}

pub spec fn need_of(used: Int, made: Int, runs: Int) -> Int {
  if runs <= 0 { 0 } else { used + (runs - 1) * max(used - made, 0) }
}

// How much the runs add to an element's count, which is negative if they use it up.
pub spec fn Recipe.gain(self, element: T, runs: Int) -> Int {
  runs * (@makes.count(element) - @uses.count(element))
}

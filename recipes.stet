// Works out many runs of a recipe at once.
//
// Every run changes an element's count by the same amount. So the first run or the last is the one
// that's most likely to be short of it, and no call has to look at those in between.

part of bag

// A run takes out all that it uses, and then puts in what it makes. An element may be in both.
pub data Recipe<T: Key + Copy + Owned> { uses: Bag<T>, makes: Bag<T> }

// How many runs, or kits, a stock allows.
pub type Limit = at_most(Int) | no_limit

Limit is Shown {
  fn text(self) -> Text {
    match self {
      :at_most(runs) => "at most {runs}"
      :no_limit => "no limit"
    }
  }
}

// Returns the most runs for which none is short, even if what they make would overflow.
pub fn Bag.count_runs(self, recipe: Recipe<T>) -> Limit {
  claim if result is :at_most(most) { most >= 0 }
  claim every runs: Int {
    result.allows(runs) == every element: T { recipe.need(element, runs) <= @count(element) }
  }

  var limit = Limit.no_limit
  for element, used in recipe.uses.counts {
    limit = limit.lower(limit_of_one(@count(element), used, recipe.makes.count(element)))
  }

  limit
}

// Returns how many times a kit fits in the stock. An empty kit has no limit.
pub fn Bag.count_kits(self, kit: Bag<T>) -> Limit {
  claim if result is :at_most(most) { most >= 0 }
  claim every kits: Int {
    result.allows(kits) == every element: T { kit.count(element) * kits <= @count(element) }
  }

  @count_runs(Recipe { uses: kit, makes: Bag<T>.new() })
}

// Returns how many runs there's enough of one element for.
fn limit_of_one(held: Int, used: Count, made: Int) -> Limit {
  require held >= 0, made >= 0

  if held < used { return :at_most(0) }
  if made >= used { return :no_limit }
  :at_most(1 + (held - used) / (used - made))
}

fn Limit.lower(self, other: Limit) -> Limit {
  :at_most(mine) = self else return other
  :at_most(theirs) = other else return self
  :at_most(min(mine, theirs))
}

pub spec fn Limit.allows(self, runs: Int) -> Bool {
  match self {
    :at_most(most) => runs <= most
    :no_limit => true
  }
}

// The least of an element that the stock must start with for no run to be short of it: what the
// last run uses, and what the earlier ones use up for good.
pub spec fn Recipe.need(self, element: T, runs: Int) -> Int {
  used = @uses.count(element)
  if runs <= 0 { 0 } else { used + (runs - 1) * max(used - @makes.count(element), 0) }
}

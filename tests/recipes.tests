// Checks recipes and kits on worked cases.
import bag { Bag, Limit, Recipe, max_count }

fn parts(pairs: [(Text, Int)]) -> Bag<Text> { Bag<Text>.of_counts(pairs) }

fn recipe_of(used: [(Text, Int)], made: [(Text, Int)]) -> Recipe<Text> {
  Recipe { uses: parts(used), makes: parts(made) }
}

fn small_stock() -> Bag<Text> { parts([("bolt", 10), ("nut", 4), ("washer", 6)]) }

// Each run hands back the tin, and most of the starter.
fn bread() -> Recipe<Text> {
  recipe_of([("flour", 5), ("starter", 3), ("tin", 1)], [("loaf", 2), ("starter", 2), ("tin", 1)])
}

fn pantry(tins: Int) -> Bag<Text> { parts([("flour", 100), ("starter", 6), ("tin", tins)]) }

fn sowing() -> Recipe<Text> { recipe_of([("seed", 2)], [("seed", 3)]) }

test "a kit fits as many times as its scarcest element allows" {
  expect small_stock().count_kits(parts([("bolt", 2), ("nut", 1)])) == :at_most(4)
  expect small_stock().count_kits(parts([("hinge", 1)])) == :at_most(0)
  expect small_stock().count_kits(parts([])) == :no_limit
  expect parts([("nut", max_count)]).count_kits(parts([("nut", 1)])) == :at_most(max_count)
}

test "what a run hands back counts toward the next, but not toward itself" {
  expect pantry(1).count_runs(bread()) == :at_most(4)
  expect pantry(0).count_runs(bread()) == :at_most(0)
}

test "a recipe that uses nothing up has no limit, once it can start" {
  expect parts([("seed", each(2, max_count))]).count_runs(sowing()) == :no_limit
  expect parts([("seed", 1)]).count_runs(sowing()) == :at_most(0)
  expect parts([]).count_runs(recipe_of([], [("seed", 1)])) == :no_limit
}

expect "{Limit.at_most(4)}, {Limit.no_limit}" == "at most 4, no limit"

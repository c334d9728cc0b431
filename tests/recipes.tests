// Checks recipes and kits on worked cases.
import bag { Bag, Limit, Recipe, Refusal, max_count }
import ./helpers { parts, small_stock }

const trillion = 1_000_000_000_000

fn recipe_of(used: [(Text, Int)], made: [(Text, Int)]) -> Recipe<Text> {
  Recipe { uses: parts(used), makes: parts(made) }
}

// Each run hands back the tin, and most of the starter.
fn bread() -> Recipe<Text> {
  recipe_of([("flour", 5), ("starter", 3), ("tin", 1)], [("loaf", 2), ("starter", 2), ("tin", 1)])
}

fn pantry(tins: Int) -> Bag<Text> { parts([("flour", 100), ("starter", 6), ("tin", tins)]) }

fn sowing() -> Recipe<Text> { recipe_of([("seed", 2)], [("seed", 3)]) }

test "a kit fits as many times as its scarcest element allows" {
  expect small_stock().count_kits(parts([("bolt", 2), ("nut", 1)])) == :at_most(4)
  expect small_stock().count_kits(parts([("hinge", 1)])) == :at_most(0)
  expect small_stock().count_kits(parts([])) == :no_limit
  expect parts([("nut", max_count)]).count_kits(parts([("nut", 1)])) == :at_most(max_count)
}

test "what a run hands back counts toward the next, but not toward itself" {
  expect pantry(1).count_runs(bread()) == :at_most(4)
  expect pantry(0).count_runs(bread()) == :at_most(0)
}

test "a recipe that uses nothing up has no limit, once it can start" {
  expect parts([("seed", each(2, max_count))]).count_runs(sowing()) == :no_limit
  expect parts([("seed", 1)]).count_runs(sowing()) == :at_most(0)
  expect parts([]).count_runs(recipe_of([], [("seed", 1)])) == :no_limit
}

expect "{Limit.at_most(4)}, {Limit.no_limit}" == "at most 4, no limit"

fn built(take stock: Bag<Text>, recipe: Recipe<Text>, runs: Int) -> Bag<Text> {
  stock.build(recipe, runs)
  stock
}

// Expects a refusal that leaves the stock as it was, and returns how it prints.
fn refusal_of(stock: Bag<Text>, recipe: Recipe<Text>, runs: Int) -> Text {
  var after = copy stock
  after.build(recipe, runs) catch refusal {
    expect after == stock
    return "{refusal}"
  }

  "not refused"
}

fn overflow() -> Text { "{Refusal.overflow}" }

test "building takes out what the runs use, and puts in what they make" {
  brackets = recipe_of([("bolt", 2), ("nut", 1)], [("bracket", 1)])
  expect built(small_stock(), brackets, 4) == parts([("bolt", 2), ("bracket", 4), ("washer", 6)])
  expect refusal_of(small_stock(), brackets, 6) == `short of {"bolt": 2, "nut": 2}`
  negative = each(-1, Int.min_value())
  expect refusal_of(small_stock(), brackets, negative) == "{Refusal.negative_quantity}"
  expect built(parts([]), brackets, 0).is_empty()
}

test "one tin that each run hands back is enough for all of them" {
  expect built(pantry(1), bread(), 4)
    == parts([("flour", 80), ("loaf", 8), ("starter", 2), ("tin", 1)])
  expect refusal_of(pantry(1), bread(), 6) == `short of {"starter": 2}`
  expect refusal_of(pantry(0), bread(), 6) == `short of {"starter": 2, "tin": 1}`
}

test "a recipe that makes more than it uses only needs enough to start" {
  expect built(parts([("seed", 2)]), sowing(), trillion) == parts([("seed", trillion + 2)])
  expect refusal_of(parts([("seed", 1)]), sowing(), trillion) == `short of {"seed": 1}`
  expect refusal_of(parts([("seed", max_count)]), sowing(), 1) == overflow()
}

test "a recipe can make the very stock that builds it" {
  var stock = parts([("bolt", 2), ("nut", 1)])
  stock.build(Recipe { uses: parts([]), makes: stock }, 3)
  expect stock == parts([("bolt", 8), ("nut", 4)])
}

test "a run that would overflow is counted, but can't be built" {
  stock = parts([("bracket", max_count), ("nut", 1)])
  brackets = recipe_of([("nut", 1)], [("bracket", 1)])
  expect "{stock.count_runs(brackets)}" == "at most 1"
  expect refusal_of(stock, brackets, 1) == overflow()
}

test "a build isn't refused just because the runs times a quantity is huge" {
  full = parts([("seed", max_count)])
  expect built(full, Recipe { uses: full, makes: full }, max_count) == full
  expect built(full, recipe_of([("seed", 1)], [("crop", 1)]), max_count)
    == parts([("crop", max_count)])
}

test "being short is reported ahead of making too many" {
  brackets = recipe_of([("nut", 1)], [("bracket", 2)])
  expect refusal_of(small_stock(), brackets, max_count) == `short of {"nut": 9223372036854775803}`
  expect refusal_of(parts([("nut", max_count)]), brackets, max_count) == overflow()
}

test "a need that no stock could meet is an overflow, even if something else is short" {
  expect refusal_of(small_stock(), recipe_of([("bolt", 2)], []), 1 << 62) == overflow()
  var lines: List<(Text, Int)> = [("bolt", 2), ("hinge", 1)]
  lines.swap(0, each(0, 1))
  expect refusal_of(small_stock(), recipe_of(lines, []), 1 << 62) == overflow()
}

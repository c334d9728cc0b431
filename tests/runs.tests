// Compares builds with a plain version that takes one run at a time, and uses no formula. The
// elements have no order.
import bag { Bag, Limit, Recipe, Refusal, Short, max_count }

type Color = red | green | blue

// What the stock holds of one element, and what a run uses and makes.
data Line { held: Int, used: Int, made: Int }

// One for each Color.
type Lines = [Line; 3]

type Outcome = built(Bag<Color>) | short(Bag<Color>) | refused(Refusal)

fn bag_of(count_of: fn(Int) -> Int) -> Bag<Color> {
  Bag<Color>.of_counts(Color.all.map(color => (color, count_of(Int(color)))))
}

fn stock_in(lines: Lines) -> Bag<Color> { bag_of(i => lines[i].held) }

fn recipe_in(lines: Lines) -> Recipe<Color> {
  Recipe { uses: bag_of(i => lines[i].used), makes: bag_of(i => lines[i].made) }
}

// Starts from nothing and lets the count go below zero. The lowest that it gets is the need.
fn need_and_gain(line: Line, runs: Int) -> (i128, i128) {
  var count: i128 = 0, lowest: i128 = 0
  for _ in 0..runs {
    count -= line.used
    lowest = min(lowest, count)
    count += line.made
  }

  (-lowest, count)
}

fn plain_build(lines: Lines, runs: Int) -> Outcome {
  needs = lines.map(line => need_and_gain(line, runs).0)
  ends = lines.map(line => line.held + need_and_gain(line, runs).1)
  if runs < 0 { return :refused(:negative_quantity) }
  if needs.any(need => need > max_count) { return :refused(:overflow) }
  shortfall = bag_of(i => max(Int(needs[i]) - lines[i].held, 0))
  if not shortfall.is_empty() { return :short(shortfall) }
  if ends.any(end => end > max_count) { return :refused(:overflow) }
  :built(bag_of(i => Int(ends[i])))
}

fn real_build(lines: Lines, runs: Int) -> Outcome {
  var stock = stock_in(lines)
  stock.build(recipe_in(lines), runs) catch failure {
    expect stock == stock_in(lines)
    return match failure {
      Short(short) => :short(short.shortfall)
      Refusal(refusal) => :refused(refusal)
    }
  }

  :built(stock)
}

const most_runs = 8

fn expect_same(lines: Lines) {
  limit = stock_in(lines).count_runs(recipe_in(lines))
  for runs in -1..=most_runs {
    expect real_build(lines, runs) == plain_build(lines, runs)
    is_allowed = match limit {
      :at_most(most) => runs <= most
      :no_limit => true
    }

    expect is_allowed == lines.all(line => need_and_gain(line, runs).0 <= line.held)
  }

  no_output = Recipe { ..recipe_in(lines), makes: Bag<Color>.new() }
  expect stock_in(lines).count_kits(no_output.uses) == stock_in(lines).count_runs(no_output)
}

const unused = Line { held: 1, used: 0, made: 0 }

test "every small or extreme line agrees with taking one run at a time" {
  quantities = [
    0,
    1,
    2,
    3,
    7,
    max_count / 3,
    max_count / 2,
    max_count / 2 + 1,
    max_count - 1,
    max_count,
  ]
  for held in quantities {
    for used in quantities {
      for made in quantities { expect_same([unused, Line { held, used, made }, unused]) }
    }
  }
}

// Quantities are drawn near 0 and near fractions of the largest count, so that in a few runs one
// element is often short while another overflows.
type Small = Int where 0 <= it <= 4
type Quantity = small(Small) | large(Small, Small)

fn Quantity.value(self) -> Int {
  match self {
    :small(n) => n
    :large(share, less) => max_count / (share + 1) - less
  }
}

test "recipes of several elements agree with taking one run at a time" (
  drawn: [(Quantity, Quantity, Quantity); 3],
) {
  lines = drawn.map(((held, used, made)) => {
    Line { held: held.value(), used: used.value(), made: made.value() }
  })

  expect_same([lines[0], lines[1], lines[2]])
}

#!/bin/sh
# Adds the package to a new project, as README.md says to, and releases programs that use it.
set -eu

package=$PWD
scratch=$(mktemp -d)
trap 'rm -rf "$scratch"' EXIT
stet new "$scratch/user" tool empty
cd "$scratch/user"
stet add "$package" local/bag

# Usage: expect_release NAME OUTPUT < PROGRAM
# Releases the program, and checks that it prints the output. The name says which one failed.
expect_release() {
  echo "== $1"
  cat > src/main.stet
  stet release
  printed=$(out/main)
  [ "$printed" = "$2" ] || { echo "$1: printed '$printed', and not '$2'"; exit 1; }
}

expect_release "an ordering can call another package" '["apple"]' <<'END'
import local/bag { Bag }
import unicode

fn main() {
  words = Bag<Text>.of(["Zebra", "apple"])
  top = words.most_common_with(1, (a, b) => (unicode.lower(a), a) < (unicode.lower(b), b))
  Console.print("{top.map(entry => entry.element)}")
}
END

# What's proved of the package is proved here, so no call may leave its user anything to prove. The
# prover can't read an ordering that logs or edits, so any proof that depended on one would fail.
expect_release "no call leaves anything to prove" '2 2 5 true' <<'END'
must not panic

import local/bag { Bag, Recipe }

data Part { name: Text, sizes: List<Int> }
Part is Ordered

fn is_later(a: Part, b: Part) -> Bool {
  Log.line("comparing two parts")
  a > b
}

fn main() {
  bolt = Part { name: "bolt", sizes: [4, 6] }
  nut = Part { name: "nut", sizes: [4] }
  var parts = Bag<Part>.of([bolt, nut])
  parts.add(nut, 4)
  _ = parts.remove(nut)
  spares = Bag<Part>.of_counts([(bolt, 2)])
  _ = "{parts.sum(spares).union(parts).intersection(parts).difference(Bag<Part>.new())}"
  _ = (parts.count(nut), parts.has(nut), parts.is_empty(), parts.fits_in(spares), parts == spares)
  _ = (parts.entries(), parts.most_common(1))
  _ = (parts.entries_with(is_later), parts.most_common_with(1, is_later))

  var stock = spares.times(3)
  recipe = Recipe { uses: spares, makes: parts }
  stock.receive(parts)
  stock.fill(spares)
  _ = stock.part_fill(spares)
  _ = "{stock.count_kits(spares)} {stock.count_runs(recipe)}"
  stock.build(recipe, 9) catch refusal { _ = "{refusal}" }
  var van = Bag<Part>.new()
  stock.transfer_to(edit van, spares) catch refusal { _ = "{refusal}" }
  _ = van.part_transfer_to(edit stock, parts)

  var has_compared = false
  listed = parts.entries_with((a, b) => {
    has_compared = true
    a > b
  })

  _ = parts.most_common_with(1, (a, b) => {
    has_compared = true
    a > b
  })

  Console.print("{listed.size} {parts.distinct_count()} {parts.total()} {has_compared}")
}
END

# A package's records print by their parts inside it, but not always for its users.
expect_release "entries print" \
  '[Entry { element: "to", count: 2 }, Entry { element: "be", count: 1 }]
[Entry { element: 2, count: 2 }]' <<'END'
import local/bag { Bag }

fn main() {
  Console.print("{Bag<Text>.of(["to", "be", "to"]).most_common(2)}")
  Console.print("{Bag<Int>.of([1, 2, 2]).most_common(1)}")
}
END

# `check` asks no more of T than printing a bag does, so it only compiles if everything that the
# package hands out prints for every such T.
expect_release "whatever prints in a bag prints in entries and refusals" 'done' <<'END'
import local/bag { Bag, Recipe, Refusal, TiedElements }

data Part { name: Text }
Part is Ordered

type Usd = Decimal(2)

// A program's own record prints by its parts, which is the form that the package's has to match.
data Entry<T> { element: T, count: Int }

fn check<T: Key + Ordered + Copy + Owned + Shown>(element: T) {
  pair = Bag<T>.of([element, element])
  _ = "{pair} {Refusal.overflow} {TiedElements {}}"
  var empty = Bag<T>.new()
  empty.fill(pair) catch short {
    if "{short}" != "short of {pair}" { Console.print("wrong: {short}") }
  }

  empty.build(Recipe { uses: pair, makes: pair }, 3) catch refusal {
    if "{refusal}" != "short of {pair}" { Console.print("wrong: {refusal}") }
  }

  var van = copy pair
  empty.transfer_to(edit van, pair) catch refusal {
    if "{refusal}" != "short of {pair}" { Console.print("wrong: {refusal}") }
  }

  own = Entry { element, count: 2 }
  printed = "{pair.entries()[0]} {pair.entries()} {pair.most_common(1)}"
  if printed != "{own} [{own}] [{own}]" { Console.print("wrong: {printed}") }
}

fn main() {
  check<Text>("a\n\"b\"")
  check<Char>('\'')
  check<u8>(91)
  check<Usd>(1.50)
  check<List<Text>>(["a"])
  check<(Text, Int)>(("a b", 1))
  check(Part { name: "nut" })
  Console.print("done")
}
END

# A refusal for being short shows its shortfall. Elements with no order can't be printed, but their
# refusal can still be caught, or passed up through main.
expect_release "a shortfall can be printed, caught or passed on" 'short of {"hinge": 2, "nut": 5}
short of {"hinge": 2, "nut": 5}
2 1
0 1' <<'END'
import local/bag { Bag }

type Coin = penny | dime

fn main() {
  var stock = Bag<Text>.of_counts([("bolt", 10), ("nut", 4), ("washer", 6)])
  order = Bag<Text>.of_counts([("bolt", 3), ("hinge", 2), ("nut", 9)])
  stock.fill(order) catch short { Console.print("{short}") }
  var van = Bag<Text>.of_counts([("bolt", 1), ("hinge", 2)])
  stock.transfer_to(edit van, order) catch refusal { Console.print("{refusal}") }

  var purse = Bag<Coin>.of([:penny, :dime])
  purse.fill(Bag<Coin>.of([:penny]))
  purse.fill(Bag<Coin>.of([:penny, :penny])) catch short {
    Console.print("{short.shortfall.count(:penny)} {purse.total()}")
  }

  // Stocks that are in one map can't both be named in a call, so README.md says to use edit_two.
  var places = Map<Text, Bag<Coin>>.of_pairs([("purse", purse), ("safe", Bag<Coin>.new())])
  places.edit_two("purse", "safe", (from, to) => from.transfer_to(edit to, Bag<Coin>.of([:dime])))
  Console.print("{places["purse"].total()} {places["safe"].total()}")
}
END

# A program may match on Refusal's two cases with no `else`, so a third case would break it. It may
# also give a type of its own the name of one that it doesn't import from the package.
expect_release "a program can match on every refusal, and have its own Recipe" 'negative 1' <<'END'
import local/bag { Bag }

data Recipe { servings: Int }

fn main() {
  var stock = Bag<Text>.new()
  stock.add("nut", -1) catch refusal {
    reason = match refusal {
      :negative_quantity => "negative"
      :overflow => "overflow"
    }

    Console.print("{reason} {Recipe { servings: 1 }.servings}")
  }
}
END

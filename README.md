# bag
This package gives Stet programs a counting bag, or multiset, which remembers how many copies of each element it holds. You can add and remove copies, combine and compare bags, and ask for the most common elements. A word game can use it to check whether a rack of tiles spells a word, and a warehouse can use it to find what an order is short of.

## Getting started
Make a project and add the package to it, where DIR is the path of this folder.

```sh
stet new shop tool empty
cd shop
stet add DIR local/bag
```

Put this program in src/main.stet, and run it with `stet run src/main.stet`.

```stet
import local/bag { Bag }

fn main() {
  var stock = Bag<Text>.of_counts([("bolt", 500), ("nut", 40)])
  stock.add("washer", 40)
  order = Bag<Text>.of_counts([("bolt", 100), ("nut", 100)])

  if not order.fits_in(stock) {
    Console.print("Short of {order.difference(stock)}")
  }

  for entry in stock.most_common(2) {
    Console.print("{entry.count} of {entry.element}")
  }
}
```

It prints what the order is short of, and then the two most common parts. Nuts and washers tie, so they go in alphabetical order.

```text
Short of {"nut": 60}
500 of bolt
40 of nut
```

demo/main.stet is a longer program, with a word game and a day in a warehouse. In this folder, build it with `stet build demo/main.stet -o tmp/demo`, and run `tmp/demo`.

## The calls
In this table, the bag has n distinct elements and the other has m. No cost depends on the counts. The bag is a hash table, so these times are averages.

| Call | What it does | Time |
|-|-|-|
| `Bag<T>.new()` | Makes an empty bag. | 1 |
| `Bag<T>.of(items)` | Makes a bag with a copy for each item. | items |
| `Bag<T>.of_counts(pairs)` | Makes a bag from `(element, quantity)` pairs. Repeats add up. | pairs |
| `add(element, quantity = 1)` | Adds copies. | 1 |
| `remove(element, quantity = 1)` | Removes copies, stopping at zero, and returns how many it removed. | 1 |
| `count(element)`, `has(element)` | Says how many copies there are, or whether there are any. | 1 |
| `distinct_count()`, `is_empty()` | Says how many different elements there are, or whether there are none. | 1 |
| `total()` | Adds up all the counts, as an i128. | n |
| `sum(other)` | Returns a bag with the counts added. | n + m |
| `times(k)` | Returns a bag with each count multiplied by k. | n |
| `union(other)` | Returns a bag with the larger of each count. | n + m |
| `intersection(other)` | Returns a bag with the smaller of each count. | min(n, m) |
| `difference(other)` | Returns a bag with the other's counts subtracted, stopping at zero. | n |
| `fits_in(other)` | Says whether the other has at least as many of everything. | n |
| `==` | Says whether two bags have the same contents. | n |
| `entries()` | Lists each `element` with its `count`, in element order. `"{bag}"` prints them. | n log n |
| `most_common(k)` | Lists the k entries with the highest counts, or all if there are fewer. Ties are in element order. | n + k log k |

A negative quantity or k fails with `:negative_quantity`. A count that would pass `max_count`, which is the largest Int, fails with `:overflow`. Neither changes anything. That limit is on each element's count, so the total of all the counts may be larger.

## A day in a warehouse
These calls work on a stock in place. Their time follows the distinct elements of the delivery, order, kit or recipe, on average, and never the size of a stock, the counts or the number of runs. The elements need no order. **A call that's refused leaves every stock as it was.**

| Call | What it does | Refusals |
|-|-|-|
| `receive(delivery)` | Adds a whole bag. | `:overflow` |
| `fill(order)` | Takes a whole bag out. | `Short` |
| `part_fill(order)` | Takes out as much as there is, and returns the bag that it took. | |
| `transfer_to(edit destination, order)` | Moves a whole bag from this stock to another. | `Short`, `Refusal.overflow` |
| `part_transfer_to(edit destination, order)` | Moves as much as there is, and returns the bag that it moved. | `:overflow` |
| `build(recipe, runs)` | Builds the runs one after another. | See below |
| `count_runs(recipe)` | Says how many runs there's enough for, even if what they make would overflow. It changes nothing. | |
| `count_kits(kit)` | Says how many times a bag fits in the stock. It changes nothing. | |

A `Short` has a `shortfall`, which is a bag of each element that's short and by how many. The two counts are a `Limit`, which is `:at_most(n)` or `:no_limit`.

```stet
import local/bag { Bag, Recipe, Short }

fn parts(pairs: [(Text, Int)]) -> Bag<Text> { Bag<Text>.of_counts(pairs) }

fn main() {
  var stock = parts([("bolt", 10), ("jig", 1), ("nut", 4)])

  order = parts([("bolt", 4), ("hinge", 2)])
  stock.fill(order) catch short {
    Console.print("{short}")  // short of {"hinge": 2}
    Console.print("Shipped {stock.part_fill(order)}")  // Shipped {"bolt": 4}
  }

  kit = parts([("bolt", 2), ("nut", 1)])
  stock.receive(kit.times(2))
  Console.print("Kits: {stock.count_kits(kit)}")  // Kits: at most 5

  // Each run hands the jig back, so one is enough.
  brackets = Recipe {
    uses: parts([("bolt", 2), ("jig", 1), ("nut", 1)]),
    makes: parts([("bracket", 1), ("jig", 1)]),
  }

  match stock.count_runs(brackets) {
    :at_most(runs) => Console.print("Enough for {runs} runs")  // Enough for 5 runs
    :no_limit => Console.print("Enough for any number")
  }

  stock.build(brackets, 8) catch Short(short) {
    Console.print("Buy {short.shortfall}")  // Buy {"bolt": 6, "nut": 2}
    stock.receive(short.shortfall)
    stock.build(brackets, 8)
  }

  Console.print("{stock}")  // {"bracket": 8, "jig": 1}
}
```

A run takes out all that its recipe `uses`, and then puts in what it `makes`. Zero runs always succeed. An element's *need* is the least that the stock must start with for no run to be short of it. A build is refused for the first of these that applies, and for nothing else:

1. The number of runs is negative: `Refusal.negative_quantity`.
2. Some element's need is more than `max_count`: `Refusal.overflow`.
3. The stock has less than some element's need: `Short`, with the shortfall against the needs.
4. Some count would end above `max_count`: `Refusal.overflow`.

### Transfers
A transfer moves just what `fill` would take from the source, and a part-transfer just what `part_fill` would. What the destination already holds doesn't count toward the order.

```stet
import local/bag { Bag, Short }

fn main() {
  var back_room = Bag<Text>.of_counts([("bolt", 10), ("nut", 4)])
  var van = Bag<Text>.of_counts([("hinge", 2)])

  order = Bag<Text>.of_counts([("bolt", 3), ("nut", 9)])
  back_room.transfer_to(edit van, order) catch Short(short) {
    Console.print("{short}")  // short of {"nut": 5}
    moved = back_room.part_transfer_to(edit van, order)
    Console.print("Moved {moved}")  // Moved {"bolt": 3, "nut": 4}
  }

  Console.print("{back_room} {van}")  // {"bolt": 7} {"bolt": 3, "hinge": 2, "nut": 4}
}
```

If what would move takes one of the destination's counts above `max_count`, either call is refused as an overflow, and nothing moves. A transfer that's also short is refused as `Short`.

The two stocks have to be different, which the compiler checks. If both are in one map or list, use its `edit_two`, as in `places.edit_two("back room", "van", (from, to) => from.transfer_to(edit to, order))`. That panics if you name one place twice, or a place that isn't in the map.

## Elements and their order
An element can be anything that can be a Map's key, which rules out floats, so use a Decimal for a price or a measurement. `entries`, `most_common` and printing use its `<`, which integers, texts and tuples have, and so does a record that says `is Ordered`.

For another order, or a type with no `<`, pass your own to `entries_with(before)` or `most_common_with(k, before)`. `before(a, b)` says whether a comes first. It has to put exactly one of any two different elements first, and never go in a circle. If it doesn't, the call may fail with `TiedElements`, as [Faulty orderings](#faulty-orderings) explains.

```stet
import local/bag { Bag }

type Coin = penny | nickel | dime

fn is_worth_more(a: Coin, b: Coin) -> Bool { Int(a) > Int(b) }

fn main() {
  purse = Bag<Coin>.of([:nickel, :penny, :dime, :penny])
  for entry in purse.most_common_with(2, is_worth_more) {
    Console.print("{entry.count} of {entry.element}")  // 2 of penny, and then 1 of dime
  }
}
```

## Printing
A bag prints its elements in order, each with its count, as in `{-1: 1, 2: 2}`. An element prints as it does inside a list, so a text is in double quotes and a character in single ones, with a list's escapes: `{"": 1, "a\nb": 1}`, or `{' ': 1, 'a': 2}`. Two different bags of texts, or of characters, never print alike.

Wherever a bag prints, so do its entries, alone or in a list, as in `[Entry { element: "to", count: 2 }]`. If an element can't be printed alone, as an `Int?` or `()` can't, neither its entry nor its bag prints, but `"{(entry.element, entry.count)}"` does.

Wherever a bag prints, so does a `Short`, as in `short of {"hinge": 2, "nut": 5}`. If the elements have no order, catch it and list its `shortfall` with `entries_with`. If it leaves `main`, only its name is logged.

## Limits
- **Merging many bags by `sum` or `union` takes quadratic time,** since each call copies the result so far. Work in place instead. `all.receive(part)` is a sum, and `all.receive(part.difference(all))` is a union.
- **`edit_two` panics if a place isn't in the map.** Give a new place an empty bag before you transfer to it.
- **An ordering can't fail.** If it calls something that can, it has to catch that failure itself.
- **One function can't pass on a `Short` for two element types.** Catch one of them, and fail with a type of your own.
- **A bag can't be Json.** Save its `(element, count)` pairs, and pass them to `of_counts` when you read them back.
- **A bag can't be a Map's key.** Its `entries()` can be.
- **A `Recipe` doesn't print.** Print its `uses` and its `makes`.
- **A log line puts quotes around a bag or an entry, and escapes the quotes inside it.** It also cuts a long bag short, at about 1,000 bytes. `Console.print` does neither.
- **A release may be slow if its own proof relies on a `_with` call,** since the package's claims are then proved again for your ordering. For example, reading `[0]` of the answer under `must not panic` has taken two minutes. A `for` over the answer needs no such proof.

## What's proved
The rules in this section are proved for bags of Int and of Text. The proofs are about what a call does when it returns, and not how long it takes. They rely on Stet's own Map and sorts. What's proved of the `_with` calls is under [Faulty orderings](#faulty-orderings).

- Every stored count is positive, and two bags are equal exactly when all their counts are.
- Making a bag, adding and removing give exactly the counts that this page describes, and leave other elements alone.
- A negative quantity or an overflow is refused and leaves the bag as it was. No other quantity is refused, unless a stock is short. `of_counts` gives the refusal for its first bad pair.
- `distinct_count` is the number of elements that have a copy in the bag, and `total` is the sum of the stored counts.
- Sum, union, intersection, difference, `times` and `fits_in` give the answers that this page describes.
- Union and intersection ignore order and grouping, and each distributes over the other. If a sum isn't refused, subtracting the same bag gives back the original.
- `entries` lists every element once, in order and with its count, so equal bags give the same list.
- `most_common` returns the right number of entries with their true counts, from the highest down and with ties in element order. Nothing that it leaves out ranks above anything that it returns, and equal bags give the same list.
- `receive`, `fill`, `part_fill` and `build` change the counts exactly as this page describes. They're refused in just the cases that it lists, each with the refusal that it names, and then the stock is as it was.
- `transfer_to` does just what a `fill` of the source and then a `receive` by the destination would. `part_transfer_to` does the same with a `part_fill`, and returns what that would take.
- If either step of a transfer or a part-transfer would be refused, you get that refusal, with the same shortfall, and both stocks are as they were. No copy is ever lost or made up between the two stocks.
- One run is a `fill` of what it uses and then a `receive` of what it makes. For n of 0 or more, building n runs leaves just what building one run n times would, and succeeds exactly when all of those would.
- An element's need is the least that you can start with and have enough for every run.
- `count_runs` and `count_kits` give the largest number of runs or kits for which nothing is short, and `:no_limit` just when there's no largest.
- A shortfall is exact, for an order or a build. You can always receive it, and then you're no longer short. If you receive fewer of anything in it, you're still short.

## What's only tested
- Element types other than Int and Text are only tested. tests/model.tests compares bags of a variant with plain tables of counts, and tests/runs.tests compares their builds with taking one run at a time. Other tests use Chars, bytes, Decimals and a record.
- It's only tested that the package leaves your program nothing to prove, even if its ordering logs or edits something. test/importer.sh releases such a program.
- Printing is only tested. tests/printing.tests reads back bags of drawn texts, and of every character. test/importer.sh prints entries and refusals from another project.
- Costs are only tested. test/large.stet takes the timings below. test/cost.sh checks that `most_common` doesn't sort the whole bag, by counting its work and not its time.
- Some rules about when a `_with` call answers are only tested, as [Faulty orderings](#faulty-orderings) says.

## Timings
A large bag here has a million distinct elements, with a trillion copies of each.

| One call on large bags | Time |
|-|-|
| Combining two of them | About 200 ms |
| Finding the ten most common | About 20 ms |
| Finding the ten most common, with an ordering of your own to check | About 100 ms |

A call with a small order stays cheap, however large the stock is, and whether or not it's refused.

| 100,000 calls, each with a bag of three elements | Time for all of them |
|-|-|
| An intersection with a large bag | About 14 ms |
| Any warehouse call on one large stock | 5 to 50 ms |
| A transfer or a part-transfer between two large stocks | 10 to 60 ms |

## Faulty orderings
You only need this section if you pass your own ordering to `entries_with` or `most_common_with`. It has to keep two rules:

- **Of two different elements, exactly one comes first.** If neither does, or both do, and that would decide the result, the call fails with `TiedElements`. That catches the slip `x.0 < y.0 or x.1 < y.1`. Writing `<=` for `<` is fine.
- **It's transitive:** if a comes before b and b before c, then a comes before c, so it never goes in a circle. The usual cause of a circle is a tolerance, as in "cheapest first, but by name if the prices are within 5".

A place is *settled* if one element ranks above every other that has no earlier place. If all the places that you ask for are settled, you get the answer. If any of its first 16 (`max_fully_checked`) isn't, the call fails with `TiedElements`, in a bag of any size. So for a limit of 16 or less, equal bags give the same answer or are both refused. That check calls your ordering up to 32 times for each element.

**A circle below the 16th place can go unnoticed,** since checking every place would take n² time. Equal bags may then give lists that differ below that place, or one may be refused and the other not.

A fault among elements that all rank below the last place is harmless, and `most_common_with` gives its answer. It may take n log k time to find, and a refusal may take n log n.

### What's proved of any ordering
`entries_with` and `most_common_with` check their answer against your ordering on every call, and refuse if the check fails. Below the 16th place, that check can miss a circle. The rules below are proved for bags of Int and of Text, with any ordering, however faulty, that always says the same of the same two elements. Only the last promises that you get an answer. The others say what an answer is like if you get one.

- An answer has the right size and true counts, and no element twice. In `most_common_with`, the counts go from the highest down, and nothing that's left out has a higher one.
- Each of an answer's first 16 places is settled, and goes to the right element. So for a limit of 16 or less, `most_common_with` never gives two different lists for equal bags.
- If the ordering is transitive on the bag's elements, or the bag has at most 16 distinct elements, an answer is wholly in your order. `most_common_with` then leaves out only what ranks lower, and never gives two different lists for equal bags. `<=` and "shorter first" are both transitive, though "shorter first" is refused where a tie would decide the result.
- An ordering is never refused if, on the bag's elements, it's transitive, puts exactly one of any two first, and puts none before itself. That `<=` isn't refused is only tested.

### What's only tested of an ordering
It's only tested that you get an answer whenever the places that you ask for are settled, even with `<=` or a faulty ordering. So it's also only tested that, for a limit of 16 or less, one of two equal bags is never refused while the other answers. tests/orderings.tests compares every relation on four elements, random ones on up to 60, and faulty orderings of up to 300, with a plain version. It also draws orderings that are random below the last place.

## Working on the package
Check a change with `stet prove --thorough`, and then `stet test --thorough --scripts`. NOTES.md has the rules that must always hold.

| Where | What's there |
|-|-|
| bag.stet | The bag, and the calls that count and combine |
| orders.stet, recipes.stet | The warehouse's calls |
| listing.stet | `entries`, `most_common` and their `_with` forms |
| ordering_checks.stet | The checks of an answer against a user's ordering |
| printing.stet | How a bag, an entry and a `Short` print |
| listing_specs.stet, proofs/ | The terms and the lemmas for the claims about listing |
| proved.stet, laws/ | The laws that relate several calls |
| bag.tests, tests/ | The tests, with their shared helpers in tests/helpers.tests |
| test/ | The scripts that check costs, and use the package from another project |

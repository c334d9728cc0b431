# bag
A counting bag, or multiset, for Stet programs. It remembers how many copies of each element it holds. Add it to a project with `stet add DIR local/bag`, where DIR is this folder.

```stet
import local/bag { Bag }

fn main() {
  var stock = Bag<Text>.of_counts([("bolt", 500), ("nut", 40)])
  stock.add("washer", 40)
  order = Bag<Text>.of_counts([("bolt", 100), ("nut", 100)])

  if not order.fits_in(stock) {
    Console.print("Short of {order.difference(stock)}")  // Short of {nut: 60}
  }

  for entry in stock.most_common(2) {
    Console.print("{entry.count} of {entry.element}")  // 500 of bolt, and then 40 of nut
  }
}
```

demo/main.stet is a longer program, with a word game too. Build it with `stet build demo/main.stet -o tmp/demo`, and run `tmp/demo`.

## The calls
The bag has n distinct elements and the other has m. No cost depends on the counts. The bag is a hash table, so these times are averages.

| Call | What it does | Time |
|-|-|-|
| `Bag<T>.new()` | Makes an empty bag. | 1 |
| `Bag<T>.of(items)` | Makes a bag with a copy for each item. | items |
| `Bag<T>.of_counts(pairs)` | Makes a bag from `(element, quantity)` pairs. Repeats add up. | pairs |
| `add(element, quantity = 1)` | Adds copies. | 1 |
| `remove(element, quantity = 1)` | Removes copies, stopping at zero, and returns how many it removed. | 1 |
| `count(element)`, `has(element)` | Says how many copies there are, or whether there are any. | 1 |
| `distinct_count()`, `is_empty()` | Says how many different elements there are, or whether there are none. | 1 |
| `total()` | Adds up all the counts, as an i128. | n |
| `sum(other)` | Returns a bag with the counts added. | n + m |
| `union(other)` | Returns a bag with the larger of each count. | n + m |
| `intersection(other)` | Returns a bag with the smaller of each count. | min(n, m) |
| `difference(other)` | Returns a bag with the other's counts subtracted, stopping at zero. | n |
| `fits_in(other)` | Says whether the other has at least as many of everything. | n |
| `==` | Says whether two bags have the same contents. | n |
| `entries()` | Lists each `element` with its `count`, in element order. `"{bag}"` prints them. | n log n |
| `most_common(k)` | Lists the k entries with the highest counts, or all if there are fewer. Ties are in element order. | n + k log k |

A negative quantity or k fails with `:negative_quantity`. A count that would pass `max_count`, which is the largest Int, fails with `:overflow`. Neither changes anything.

## Elements and their order
An element can be anything that can be a Map's key, which rules out floats. `entries`, `most_common` and printing use its `<`, which integers, texts and tuples have, and so does a record that says `is Ordered`.

For another order, or a type with no `<`, pass your own to `entries_with(before)` or `most_common_with(k, before)`. It has to tell different elements apart. If a tie would decide the result, the call fails with `TiedElements`.

```stet
import local/bag { Bag }

type Coin = penny | nickel | dime

fn is_worth_more(a: Coin, b: Coin) -> Bool { Int(a) > Int(b) }

fn main() {
  purse = Bag<Coin>.of([:nickel, :penny, :dime, :penny])
  for entry in purse.most_common_with(2, is_worth_more) {
    Console.print("{entry.count} of {entry.element}")  // 2 of penny, and then 1 of dime
  }
}
```

## What's proved
These are proved for bags of Int and of Text, and for calls that return.

- Every stored count is positive, and two bags are equal exactly when all their counts are.
- Making a bag, adding and removing give exactly the counts above, and leave other elements alone.
- A negative quantity or an overflow is refused and leaves the bag as it was. No other quantity is refused.
- Sum, union, intersection, difference and `fits_in` give the answers above.
- Union and intersection ignore order and grouping, and each distributes over the other. If a sum isn't refused, subtracting the same bag gives back the original.
- `entries` lists every element once, in order and with its count, so equal bags give the same list.
- `most_common` returns the right number of entries with their true counts, from the highest down and with ties in element order. Nothing that it leaves out ranks above anything that it returns.
- The `_with` calls list and rank in the same way, with `>` as the ordering.

## What's only tested
- Other element types and orderings: a variant with an ordering of its own, against plain tables of counts, and Chars, bytes and a record.
- Refusing an ordering that has ties, and the printed form of a bag.
- Costs. test/large.stet runs the calls on a million distinct elements with a trillion copies of each. Combining two such bags takes about 0.2 s, and finding the ten most common about 15 ms.

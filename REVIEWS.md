# Reviews

## 2027-01-06, at 716a910
**No bug found.**

### What I tried
All of it was from a separate project that imports the package.
- README.md's four examples, the demo and test/large.stet.
- 200,000 random transfers, part-transfers and builds, with counts at and near the largest, against a
  model in Python that takes one run at a time. Every answer, refusal, shortfall and stock agreed.
- A stock as its own order, delivery or recipe, and stocks kept in a record, a list and a map.
- 30,000 bags of up to 5,000 elements, with a known top and an ordering that's faulty below it.
- Listing a million tied elements, added in seven patterns, with limits from 1 to 999,999, and six
  faulty orderings on three of the patterns. No call took over half a second. Nor did two million
  turnovers of a stock's elements, at sizes where a hash table may grow. A kit that was once huge is cheap.
- Decimals, optionals, `()`, Durations, distinct and recursive types, and texts with control characters.
- Releasing programs whose ordering indexes, recurses, reads a file or calls the bag again.
- Each rule that README.md calls proved, against its claims. Each holds for Int and Text. In a scratch
  copy, the proofs failed when I checked only 8 places, and when I dropped the search for a left-out rival.

### For the owner to decide
None of these breaks the spec, but each could hurt a user.
1. **One function can't pass on a `Short` for two element types.** If it calls `stock.fill(order)` on a
   `Bag<Text>` and `till.fill(change)` on a `Bag<Coin>`, it doesn't compile: "It can't have two failures
   from one declaration". Transfers and builds fail with `Short` too. The user has to catch one and
   convert it. That's Stet's rule, and README.md doesn't mention it.
2. **A circle below the 16th place gives different answers with no warning,** as README.md says and an
   earlier ticket allowed. Take ("cheap", 10) to ("cheap", 160) in tens, ("a", 1008), ("b", 1004) and
   ("c", 1000), ordered "cheapest first, but by name if within 5". In 300 orders of adding them,
   `most_common_with(17, …)` ended with a 105 times, b 88 times and c 107 times, and never refused.
3. **`edit_two` also panics if a place isn't in the map,** as with a new van that has no bag yet.
   README.md recommends it for transfers, and only warns of naming one place twice.
4. **An ordering can't fail.** `entries_with((a, b) => price(a) < price(b))` doesn't compile if `price`
   can fail, though a list's `sort_with` takes the same closure. Rule 9 in NOTES.md says "whatever my
   ordering calls", which could be read as allowing it.
5. **One full count stops a whole part-transfer,** which is the open question in NOTES.md. Moving
   {bolt: 1, nut: 1} to a stock with `max_count` nuts is refused, and the bolt stays too. Likewise
   `count_runs` can say "at most 1" of a build that's then refused as an overflow, as README.md says.
   Both need counts near 9 × 10^18, and neither loses anything.

## 2027-01-06, second review, at 124a554
**No bug found.** I looked where the first review didn't, and its five points are still open.

### What I tried
All of it was from separate projects that import the package.
- 20,000 rounds of combining, ranking, building and transferring, with counts around 2^31, 2^53 and
  2^63. The native, development, JavaScript and Wasm builds printed just the same.
- Equal bags with different pasts, one of them shrunk, inside a `Recipe`, `Short`, record, case, tuple,
  list, optional, Map, Box and Frozen. They were always equal. A `const` bag works too.
- Elements that are i128s, u64s, Bools, Moments, arrays, nested lists, Boxes and Frozens.
- 14 patterns of 500,000 keys that could crowd a hash table, such as multiples of 2^44, `(i, i)` and long
  texts that differ only in the middle. I combined and listed them, and then part-transferred them one
  at a time until none was left. None was out of line for its keys' size, and no transfer took 8 ms.
- 200,000 bags with an ordering that changes its mind at random, which no proof covers. It never caused
  a panic, a wrong count, a repeat or a rarer element ahead of a more common one.
- An ordering that picks its answers to slow a sort, on 200,000 elements. It was called about 125 times
  for each at worst. One that edits the bag that's being listed doesn't compile.
- Eight tasks transferring from one shared stock of a million elements. Nothing was lost.
- Releasing programs whose own proofs rely on the package's claims, for records, variants, tuples,
  Chars, Bools and Decimals. All passed, and so did a release of the package itself.

### For the owner to decide
None of these breaks the spec, but each could hurt a user.
1. **Merging many bags by `sum` or `union` takes quadratic time.** `all = all.union(part)` over 50,000
   bags, each of one different text, took 30 s, and `sum` took 38 s. As JavaScript, 20,000 bags of Int
   took nearly a minute. Each call is n + m, as README.md says. `receive` is a sum in place, but there's
   no such union. `all.receive(part.difference(all))` gave the same bag in 14 ms.
2. **A release can take minutes if its own proof relies on a `_with` call.** A program of 12 lines under
   `must not panic` checked that its bag wasn't empty, and read `[0]` of `most_common_with(1, …)`. Its
   first release took 128 s, as the package's claims were proved again for its ordering. With a `for` in
   place of `[0]`, it took 1 s. Both passed, so rule 9 holds.
3. **A bag of texts is hard to read in a log.** `Log.line("refused: {short}")` writes
   `refused: "short of {\x22hinge\x22: 2, \x22nut\x22: 5}"`, though a list of texts keeps its quotes.
   A log also cuts a bag or a shortfall at about 1,000 bytes, with "...". README.md only says that a
   log puts quotes around it.
4. **An uncaught shortfall is lost if its elements have no order.** A till that's short of a dime ends
   the program with just `error: Short`. README.md says so, and the compiler warns of it.
5. **A stock can't be saved as it is.** A record that holds a bag, or its entries, can't be `Json`.
   Saving `(element, count)` pairs and reading them back by `of_counts` works, but README.md doesn't say so.
6. **A bag can't be a Map's key,** as for grouping anagrams by their letters, and a `Recipe` can't be
   printed. Neither compiles. A bag's `entries()` does work as a key.

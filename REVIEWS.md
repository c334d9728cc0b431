# Reviews

## 2027-01-06, at 716a910
**No bug found.**

### What I tried
All of it was from a separate project that imports the package.
- README.md's four examples, the demo and test/large.stet.
- 200,000 random transfers, part-transfers and builds, with counts at and near the largest, against a
  model in Python that takes one run at a time. Every answer, refusal, shortfall and stock agreed.
- A stock as its own order, delivery or recipe, and stocks kept in a record, a list and a map.
- 30,000 bags of up to 5,000 elements, with a known top and an ordering that's faulty below it.
- Listing a million tied elements, added in seven patterns, with limits from 1 to 999,999, and six
  faulty orderings on three of the patterns. No call took over half a second. Nor did two million
  turnovers of a stock's elements, at sizes where a hash table may grow. A kit that was once huge is cheap.
- Decimals, optionals, `()`, Durations, distinct and recursive types, and texts with control characters.
- Releasing programs whose ordering indexes, recurses, reads a file or calls the bag again.
- Each rule that README.md calls proved, against its claims. Each holds for Int and Text. In a scratch
  copy, the proofs failed when I checked only 8 places, and when I dropped the search for a left-out rival.

### For the owner to decide
None of these breaks the spec, but each could hurt a user.
1. **One function can't pass on a `Short` for two element types.** If it calls `stock.fill(order)` on a
   `Bag<Text>` and `till.fill(change)` on a `Bag<Coin>`, it doesn't compile: "It can't have two failures
   from one declaration". Transfers and builds fail with `Short` too. The user has to catch one and
   convert it. That's Stet's rule, and README.md doesn't mention it.
2. **A circle below the 16th place gives different answers with no warning,** as README.md says and an
   earlier ticket allowed. Take ("cheap", 10) to ("cheap", 160) in tens, ("a", 1008), ("b", 1004) and
   ("c", 1000), ordered "cheapest first, but by name if within 5". In 300 orders of adding them,
   `most_common_with(17, …)` ended with a 105 times, b 88 times and c 107 times, and never refused.
3. **`edit_two` also panics if a place isn't in the map,** as with a new van that has no bag yet.
   README.md recommends it for transfers, and only warns of naming one place twice.
4. **An ordering can't fail.** `entries_with((a, b) => price(a) < price(b))` doesn't compile if `price`
   can fail, though a list's `sort_with` takes the same closure. Rule 9 in NOTES.md says "whatever my
   ordering calls", which could be read as allowing it.
5. **One full count stops a whole part-transfer,** which is the open question in NOTES.md. Moving
   {bolt: 1, nut: 1} to a stock with `max_count` nuts is refused, and the bolt stays too. Likewise
   `count_runs` can say "at most 1" of a build that's then refused as an overflow, as README.md says.
   Both need counts near 9 × 10^18, and neither loses anything.

# Notes

## Open questions
- **Are two side effects of printable entries acceptable?** Stet only lets an importer print an entry
  of Text if Entry has its own `text`, which then applies to every element type. So a log line now
  quotes an entry, as it does a bag. And an entry whose element can't be printed alone, such as an
  `Int?` or `()`, no longer prints. Its bag never did, and `"{(entry.element, entry.count)}"` works.

## Rules that must always hold
1. A bag holds exactly what I put in and didn't take out, and never lists an element with a count of
   zero or less.
2. Bags with the same contents are equal, however they were built.
3. A negative quantity or an overflow is refused and changes nothing. No other quantity is refused.
4. For each element, sum adds the counts, union takes the larger, intersection takes the smaller,
   and difference subtracts, stopping at zero. One bag fits in another if none of its counts is larger.
5. Union and intersection ignore order and grouping, and each distributes over the other. Summing
   with a bag and then subtracting it gives me back the original.
6. The most common elements come first, and ties are in element order.
7. A trillion copies cost no more time or memory than one does.
8. A faulty ordering never gets me a wrong count, or a rarer element ahead of a more common one in
   `most_common_with`. If it's transitive, I get the one right list or a refusal.
9. Using the package never stops me from releasing my program, whatever my ordering calls.
10. A place is settled if one element ranks above every other that has no earlier place. The `_with`
    calls answer if all the places that I ask for are settled, and refuse if any of the answer's first
    16 isn't, in a bag of any size.
11. With any ordering that always says the same of the same two elements, equal bags give the same
    answer for a limit of 16 or less, or both are refused.
12. Two different bags of texts, or of characters, never print alike.
13. Wherever I can print a bag, I can print its entries, alone or in a list.

## Other rules
- Floats aren't elements. A Decimal can be one.
- The ordering is the element type's own `<`, or a function that's passed to the call that lists
  elements. A bag doesn't store one. Which elements are the same is always decided by `==`.
- `remove` stops at zero, and returns how many copies it took.
- Overflow is one element's count passing the largest Int. The total of all the counts may be larger.
- `of_counts` refuses a negative quantity even if other pairs would make up for it, and reports the
  first pair that it can't add.
- A bag gives memory back as its elements go, so its past size doesn't make later calls slow.

# Notes

## Open questions
- What should happen if a transfer or a part-transfer would take one of the destination's counts above
  the largest? The ticket for transfers doesn't say. By rule 3, the whole call is refused as an overflow
  and neither stock changes. So a part-transfer can be refused, though a part-fill never is. It could
  move just what there's room for, but that would be less than part-filling takes, against rule 19.

## Rules that must always hold
1. A bag holds exactly what I put in and didn't take out, and never lists an element with a count of
   zero or less.
2. Bags with the same contents are equal, however they were built.
3. A negative quantity or an overflow is refused and changes nothing. No other quantity is refused,
   unless I'm filling an order, transferring one or building, and the stock is short.
4. For each element, sum adds the counts, union takes the larger, intersection takes the smaller,
   and difference subtracts, stopping at zero. One bag fits in another if none of its counts is larger.
5. Union and intersection ignore order and grouping, and each distributes over the other. Summing
   with a bag and then subtracting it gives me back the original.
6. The most common elements come first, and ties are in element order.
7. A trillion copies cost no more time or memory than one does.
8. A faulty ordering never gets me a wrong count, or a rarer element ahead of a more common one in
   `most_common_with`. If it's transitive, I get the one right list or a refusal.
9. Using the package never stops me from releasing my program, whatever my ordering calls.
10. A place is settled if one element ranks above every other that has no earlier place. The `_with`
    calls answer if all the places that I ask for are settled, and refuse if any of the answer's first
    16 isn't, in a bag of any size.
11. With any ordering that always says the same of the same two elements, equal bags give the same
    answer for a limit of 16 or less, or both are refused.
12. Two different bags of texts, or of characters, never print alike.
13. Wherever I can print a bag, I can print its entries, alone or in a list.
14. A delivery, an order to fill or a build happens whole, or is refused and leaves the stock as it was.
15. Building n runs leaves just what building one run n times would, and succeeds exactly when all of
    those would.
16. A shortfall is exact. With it added to the stock I'm no longer short, and with one copy fewer of
    anything in it I still am.
17. Receiving, filling, part-filling, multiplying, building and counting runs cost what the order,
    delivery, kit or recipe does, and never follow the size of the stock, the counts or n. They all work
    for elements that have no order.
18. Wherever I can print a bag, I can print a refusal for being short. It shows the shortfall as that
    bag prints.
19. A transfer moves just what filling its order from the source would take, and if the source is short
    it gets the same refusal. A part-transfer moves just what part-filling would take, and returns that.
20. Every copy that leaves the source joins the destination, so none is lost or made up. A transfer or a
    part-transfer that's refused leaves both stocks as they were.
21. A transfer or a part-transfer costs what its order does, and never follows the size of either stock.
    Both work for elements that have no order.

## Other rules
- Floats aren't elements. A Decimal can be one.
- The ordering is the element type's own `<`, or a function that's passed to the call that lists
  elements. A bag doesn't store one. Which elements are the same is always decided by `==`.
- `remove` stops at zero, and returns how many copies it took.
- Overflow is one element's count passing the largest Int. The total of all the counts may be larger.
- `of_counts` refuses a negative quantity even if other pairs would make up for it, and reports the
  first pair that it can't add.
- A bag gives memory back as its elements go, so its past size doesn't make later calls slow.
- A log line puts quotes around an entry, as it does around a bag.
- An entry whose element can't be printed alone, such as an `Int?` or `()`, doesn't print, and nor does
  its bag. `"{(entry.element, entry.count)}"` works.
- A part-fill takes as much of each element as there is, and is never refused.
- A run takes out all that it uses, and then puts in what it makes. An element's need is the least that
  the stock must start with for no run to be short of it.
- A build is refused for the first of these that applies to any element: negative runs, a need above
  the largest count, a stock that's short of a need, and a count that would end above the largest.
- The count of runs ignores whether what's made would overflow. If there's no largest, it's "no limit",
  which isn't a number.
- A transfer that's short, and would also overflow the destination, is refused as short, as a build is.
- A part-transfer only overflows if what it would move does, however much was ordered.

# Notes

## Open questions
None.

## Rules that must always hold
1. A bag holds exactly what I put in and didn't take out, and never lists an element with a count of
   zero or less.
2. Bags with the same contents are equal, however they were built.
3. A negative quantity or an overflow is refused. No other quantity is refused, unless I'm filling an
   order, transferring one or building, and the stock is short.
4. A call happens whole, or is refused and leaves every bag as it was.
5. For each element, sum adds the counts, union takes the larger, intersection takes the smaller,
   and difference subtracts, stopping at zero. One bag fits in another if none of its counts is larger.
6. Union and intersection ignore order and grouping, and each distributes over the other. Summing
   with a bag and then subtracting it gives me back the original.
7. The most common elements come first, and ties are in element order.
8. A faulty ordering never gets me a wrong count, or a rarer element ahead of a more common one in
   `most_common_with`. If it's transitive, I get the one right list or a refusal.
9. The package leaves my program nothing to prove, even if my ordering logs or edits something.
10. A place is settled if one element ranks above every other that has no earlier place. The `_with`
    calls answer if all the places that I ask for are settled, and refuse if any of the answer's first
    16 isn't, in a bag of any size. So with any ordering that always says the same of the same two
    elements, equal bags give the same answer for a limit of 16 or less, or both are refused.
11. A transfer moves just what filling its order from the source would take, and a part-transfer moves
    and returns just what part-filling would. Every copy that leaves the source joins the destination,
    so none is lost or made up.
12. A transfer whose source is short gets the refusal that filling would, even if it would also
    overflow. Otherwise a transfer or a part-transfer is refused whole if what it would move overflows
    the destination.
13. Building n runs leaves just what building one run n times would, and succeeds exactly when all of
    those would.
14. A shortfall is exact. With it added to the stock I'm no longer short, and with one copy fewer of
    anything in it I still am.
15. A trillion copies cost no more time or memory than one does.
16. Receiving, filling, part-filling, transferring, part-transferring, multiplying, building and
    counting runs cost what the order, delivery, kit or recipe does, and never follow the size of a
    stock or the number of runs. They all work for elements that have no order.
17. Two different bags of texts, or of characters, never print alike.
18. Wherever I can print a bag, I can print its entries, alone or in a list, and a refusal for being
    short, which shows the shortfall as that bag prints.

## Other rules
- A bag doesn't store an ordering. Which elements are the same is always decided by `==`.
- `of_counts` refuses a negative quantity even if other pairs would make up for it.
- A bag gives memory back as its elements go, so its past size doesn't make later calls slow.

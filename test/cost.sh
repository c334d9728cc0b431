#!/bin/sh
# Checks that most_common doesn't sort the whole bag. It takes no ordering whose calls a test could
# count, so this uses the work that `stet eval --cost` counts. That's the same on every run, however
# slow or busy the machine is.
set -eu

report=$(stet eval bag.stet --cost --for 10m <<'END'
fn tied() -> Bag<Int> { Bag<Int>.of(List.filled_by(1_000_000, i => i * 7919 % 1_000_000)) }
tied().distinct_count() == 1_000_000
tied().entries().size == 1_000_000
tied().most_common(10).map(entry => entry.element) == [0, 1, 2, 3, 4, 5, 6, 7, 8, 9]
END
)

echo "$report"
[ "$(echo "$report" | grep -c '=> true$')" = 3 ] || { echo "an answer is wrong"; exit 1; }

# Each line's work includes building the bag.
set -- $(echo "$report" | sed -n 's/.*cost: \([0-9]*\) units of work.*/\1/p')
sorting=$(($2 - $1))
top_ten=$(($3 - $1))

# It takes about a fifth.
if [ $((3 * top_ten)) -ge "$sorting" ]; then
  echo "the top ten took $top_ten units of work, which is over a third of a sort's $sorting"
  exit 1
fi

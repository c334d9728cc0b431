// The laws of equality, and of combining two bags.

part of proved

pub proof fn same_contents_are_equal<T: Key + Copy + Owned>(a: Bag<T>, b: Bag<T>) {
  claim (a == b) == every element: T { a.count(element) == b.count(element) }
}

pub proof fn order_is_ignored<T: Key + Copy + Owned>(a: Bag<T>, b: Bag<T>) {
  claim a.union(b) == b.union(a)
  claim a.intersection(b) == b.intersection(a)
}

pub proof fn grouping_is_ignored<T: Key + Copy + Owned>(a: Bag<T>, b: Bag<T>, c: Bag<T>) {
  claim a.union(b).union(c) == a.union(b.union(c))
  claim a.intersection(b).intersection(c) == a.intersection(b.intersection(c))
}

pub proof fn each_distributes_over_the_other<T: Key + Copy + Owned>(
  a: Bag<T>,
  b: Bag<T>,
  c: Bag<T>,
) {
  claim a.union(b.intersection(c)) == a.union(b).intersection(a.union(c))
  claim a.intersection(b.union(c)) == a.intersection(b).union(a.intersection(c))
}

pub proof fn difference_undoes_sum<T: Key + Copy + Owned>(a: Bag<T>, b: Bag<T>) {
  claim if a.sum(b) returns sum { sum.difference(b) == a }
}

fn use_combining_laws<T: Key + Copy + Owned>(a: Bag<T>, b: Bag<T>, c: Bag<T>) {
  // No proof needs these steps, but without them the laws would only be proved for Int.
  proof {
    same_contents_are_equal(a, b)
    order_is_ignored(a, b)
    grouping_is_ignored(a, b, c)
    each_distributes_over_the_other(a, b, c)
    difference_undoes_sum(a, b)
  }
}

import ./tests/helpers { letters_of, pairs_of }

test "a bag counts what's added and removed" {
  var stock = Bag<Text>.new()
  stock.add("bolt", 5)
  stock.add("bolt")
  stock.add("nut", 2)
  expect stock.remove("bolt", 2) == 2
  expect stock.remove("nut") == 1
  expect stock.count("bolt") == 4 and stock.count("nut") == 1 and stock.count("washer") == 0
  expect stock.has("nut") and not stock.has("washer")
}

test "removing stops at zero, and says how many copies it took" {
  var stock = Bag<Text>.new()
  stock.add("bolt", 3)
  expect stock.remove("bolt", max_count) == 3
  expect stock.remove("bolt") == 0
  expect stock.counts.is_empty()
}

test "adding no copies stores nothing" {
  var stock = Bag<Text>.new()
  stock.add("bolt", 0)
  expect stock.counts.is_empty()
}

test "a negative quantity is refused, and changes nothing" {
  quantity = each(-1, Int.min_value())
  var stock = Bag<Text>.new()
  stock.add("bolt", 3)
  expect stock.add("bolt", quantity) fails :negative_quantity
  expect stock.remove("bolt", quantity) fails :negative_quantity
  expect stock.count("bolt") == 3
}

test "a count can reach the largest Int, but can't pass it" {
  var stock = Bag<Text>.new()
  stock.add("bolt", max_count - 1)
  expect stock.add("bolt", 2) fails :overflow
  stock.add("bolt")
  expect stock.add("bolt") fails :overflow
  stock.add("bolt", 0)
  expect stock.count("bolt") == 9_223_372_036_854_775_807
}

expect "{Refusal.negative_quantity}" == "a quantity can't be negative"

expect "{Refusal.overflow}"
  == "a bag can't hold more than 9223372036854775807 copies of one element"

test "a bag can be made from items or from counts" {
  letters = Bag.of("banana".char_list())
  expect letters == Bag<Char>.of_counts([('n', 2), ('a', 1), ('z', 0), ('b', 1), ('a', 2)])
  expect letters.count('a') == 3 and letters.distinct_count() == 3 and letters.total() == 6
  expect not letters.is_empty()
}

test "a new bag is empty" {
  empty = Bag<Int>.new()
  expect empty.is_empty() and empty.distinct_count() == 0 and empty.total() == 0
  expect Bag<Int>.of([]) == empty and Bag<Int>.of_counts([(7, 0)]) == empty
}

test "making a bag refuses a negative quantity or an overflow" {
  expect Bag<Int>.of_counts([(7, 5), (7, -1)]) fails :negative_quantity
  expect Bag<Int>.of_counts([(7, max_count), (8, 1), (7, 1)]) fails :overflow
}

test "making a bag reports the first pair that it can't add" {
  expect Bag<Int>.of_counts([(7, max_count), (7, 1), (8, -1)]) fails :overflow
  expect Bag<Int>.of_counts([(7, max_count), (8, -1), (7, 1)]) fails :negative_quantity
}

test "bags with the same contents are equal, however they were built" {
  var roundabout = Bag.of([9, 3, 2, 1, 1])
  _ = roundabout.remove(9)
  roundabout.add(2)
  _ = roundabout.remove(1)
  expect roundabout == Bag.of([1, 2, 2, 3])
  expect roundabout != Bag.of([1, 2, 3])
}

test "the total can be larger than an Int" {
  full = Bag<Int>.of_counts([(1, max_count), (2, max_count)])
  expect "{full.total()}" == "18446744073709551614"
}

test "each way of combining two bags" {
  left = letters_of("aaabcc")
  right = letters_of("abbccd")
  expect left.sum(right) == letters_of("aaaabbbccccd")
  expect left.union(right) == letters_of("aaabbccd")
  expect left.intersection(right) == letters_of("abcc")
  expect left.difference(right) == letters_of("aa")
  expect right.difference(left) == letters_of("bd")
}

test "a word fits in a rack only if the rack has enough of each letter" {
  rack = letters_of("retlest")
  expect letters_of(each("", "street", "letters")).fits_in(rack)
  expect not letters_of(each("stress", "zest")).fits_in(rack)
}

test "only a sum can overflow" {
  full = Bag<Int>.of_counts([(1, max_count), (2, max_count)])
  expect Bag.of([3, 2]).sum(full) fails :overflow
  expect full.sum(Bag.of([3])).difference(Bag.of([3])) == full
  expect full.union(full) == full and full.intersection(full) == full
  expect full.difference(full).is_empty() and full.fits_in(full)
}

test "multiplying scales each count, until one would overflow" {
  kit = Bag<Text>.of_counts([("bolt", 2), ("nut", 1)])
  expect kit.times(3) == Bag<Text>.of_counts([("bolt", 6), ("nut", 3)])
  expect kit.times(0) == Bag<Text>.new()
  most = (1 << 62) - 1
  expect kit.times(most) == Bag<Text>.of_counts([("bolt", max_count - 1), ("nut", most)])
  expect kit.times(most + 1) fails :overflow
}

test "an empty bag can be multiplied by anything but a negative number" {
  expect Bag<Text>.new().times(max_count).is_empty()
  expect Bag<Text>.new().times(each(-1, Int.min_value())) fails :negative_quantity
}

// A variant has no `<`, so its bags are listed with an ordering of the user's.
type Coin = penny | nickel | dime

fn is_worth_more(a: Coin, b: Coin) -> Bool { Int(a) > Int(b) }

test "entries are in element order, however the bag was built" {
  letters = letters_of(each("banana", "nnbaaa"))
  expect pairs_of(letters.entries()) == [('a', 3), ('b', 1), ('n', 2)]
  expect "{letters}" == `{'a': 3, 'b': 1, 'n': 2}`
}

expect "{letters_of("")}" == "\{}"

test "entries can be listed in the user's own order" {
  purse = Bag<Coin>.of([:nickel, :penny, :dime, :penny])
  expect pairs_of(purse.entries_with(is_worth_more)) == [(:dime, 1), (:nickel, 1), (:penny, 2)]
}

test "the most common come first, and ties are in element order" {
  letters = letters_of(each("mississippi", "ssssppmiiii"))
  expect pairs_of(letters.most_common(0)) == []
  expect pairs_of(letters.most_common(1)) == [('i', 4)]
  expect pairs_of(letters.most_common(3)) == [('i', 4), ('s', 4), ('p', 2)]
  everything = letters.most_common(each(4, 5, max_count))
  expect pairs_of(everything) == [('i', 4), ('s', 4), ('p', 2), ('m', 1)]
}

expect letters_of("").most_common(3).is_empty()

test "ties can be broken in the user's own order" {
  purse = Bag<Coin>.of([:nickel, :penny, :dime, :penny])
  expect pairs_of(purse.most_common_with(2, is_worth_more)) == [(:penny, 2), (:dime, 1)]
}

test "a negative limit is refused" {
  expect letters_of("abc").most_common(-1) fails :negative_quantity
  expect letters_of("abc").most_common_with(-1, (a, b) => a > b) fails :negative_quantity
}

test "a bag that has given memory back equals one that was always small" {
  var shrunk = Bag<Int>.new()
  for number in 0..100 { shrunk.add(number) }
  for number in 2..100 { _ = shrunk.remove(number) }
  expect shrunk.peak_size < 12
  expect shrunk == Bag.of([1, 0])
}

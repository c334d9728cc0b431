// Checks the ways around the package's limits that README.md recommends.
import bag { Bag, Entry, max_count }
import json
import ./helpers { letters_of, pairs_of, parts }

test "receiving a bag's difference from the stock is a union in place" {
  first = parts([("bolt", 3), ("nut", 1)])
  second = parts([("bolt", 2), ("nut", 4)])
  third = parts([("hinge", 1), ("nut", 2)])
  var stock = copy first
  stock.receive(second.difference(stock))
  stock.receive(third.difference(stock))
  expect stock == parts([("bolt", 3), ("hinge", 1), ("nut", 4)])
  expect stock == first.union(second).union(third)
}

test "a bag can be saved as JSON pairs, and read back" {
  stock = parts([("bolt", 2), ("nut", max_count)])
  saved = json.encode(pairs_of(stock.entries()))
  expect saved == `[["bolt",2],["nut",9223372036854775807]]`
  expect Bag<Text>.of_counts(json.decode<List<(Text, Int)>>(saved)) == stock
}

test "a bag's entries can be a Map's key" {
  var anagrams = Map<List<Entry<Char>>, Int>()
  for word in ["listen", "silent", "enlist", "google"] {
    anagrams.increment(letters_of(word).entries())
  }

  expect anagrams.size == 2
  expect anagrams[letters_of("listen").entries()] == 3
  expect anagrams[letters_of("google").entries()] == 1
}

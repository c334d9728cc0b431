// Helpers that several test files share.
import bag { Bag, Entry }

pub fn parts(pairs: [(Text, Int)]) -> Bag<Text> { Bag<Text>.of_counts(pairs) }

pub fn small_stock() -> Bag<Text> { parts([("bolt", 10), ("nut", 4), ("washer", 6)]) }

pub fn letters_of(word: Str) -> Bag<Char> { Bag.of(word.char_list()) }

pub fn pairs_of<T: Copy + Owned>(entries: [Entry<T>]) -> List<(T, Int)> {
  entries.map(entry => (entry.element, Int(entry.count)))
}

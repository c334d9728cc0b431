// Checks how bags print.
import bag { Bag }
import ./helpers { pairs_of }

test "texts are printed in double quotes, with escapes" {
  expect "{Bag<Text>.of(["a: 1, b"])}" == `{"a: 1, b": 1}`
  expect "{Bag<Text>.of(["a", "b"])}" == `{"a": 1, "b": 1}`
  awkward = Bag<Text>.of(["", " ", "a\nb", `say "hi"`])
  expect "{awkward}" == `{"": 1, " ": 1, "a\nb": 1, "say \"hi\"": 1}`
}

test "characters are printed in single quotes" {
  expect "{Bag<Char>.of("a ,a".char_list())}" == `{' ': 1, ',': 1, 'a': 2}`
}

test "other elements get no quotes" {
  expect "{Bag<Int>.of([2, -1, 2])}" == `{-1: 1, 2: 2}`
  expect "{Bag<(Text, Int)>.of([("a b", 1)])}" == `{("a b", 1): 1}`
  expect "{Bag<Text>.new()}" == `{}`
}

// Reads a printed bag whose elements are in these quotes, or returns none if it's malformed.
fn read_back(printed: Str, quote: Str) -> List<(Text, Int)>? {
  var pairs = List<(Text, Int)>(), rest = try printed.strip_prefix(`{`)
  while rest != `}` {
    if not pairs.is_empty() { rest = try rest.strip_prefix(", ") }
    rest = try rest.strip_prefix(quote)
    var element = ""
    while not rest.starts_with(quote) {
      (char, size) = try read_char(rest)
      element.push_char(char)
      rest = rest[size..]
    }

    rest = try rest.strip_prefix("{quote}: ")
    end = rest.skip(0, digits)
    pairs.push((element, try rest[..end].to_int()))
    rest = rest[end..]
  }

  pairs
}

const digits = ascii_set("0123456789")

// Returns the first character, which may be escaped, and how many bytes it takes up.
fn read_char(text: Str) -> (Char, Int)? {
  if text.starts_with(`\n`) { return ('\n', 2) }
  if text.starts_with(`\x`) { return (Char(u8(try text[2..4].parse_digits(16))), 4) }
  start = if text.starts_with(`\`) { 1 } else { 0 }
  (char, size) = try text.bytes.decode_char(start)
  (char, start + size)
}

// Drawn texts are made of what could be mistaken for the bag's own punctuation, or for an escape.
const pieces = [`"`, `'`, `\`, "\n", "n", "x0a", ": 1", ", ", ", 0)", "(", "[", "]", `{`, `}`, "é"]

// If every bag can be read back, then no two print alike.
test "a printed bag of texts reads back as what it holds" (spellings: List<List<u8>>, other: Text) {
  var texts = Bag<Text>.of([other])
  for spelling in spellings {
    texts.add(spelling.map(at => pieces[at % pieces.size]).join(""))
  }

  expect read_back("{texts}", `"`) == pairs_of(texts.entries())
}

test "every character reads back, alone or in one long text" {
  set_time_limit(120s)
  chars = List.filled_by(0x110000, code => u32(code)).filter_map(code => Char.of(code))
  texts = chars.map(char => "{char}")
  expect read_back("{Bag<Char>.of(chars)}", `'`) == texts.map(text => (text, 1))
  expect read_back("{Bag<Text>.of([texts.join("")])}", `"`) == [(texts.join(""), 1)]
}

fn expect_printed_as_in_list<T: Key + Ordered + Copy + Owned + Shown>(element: T) {
  listed = "{[element]}"
  expect "{Bag<T>.of([element, element])}" == "\{{listed[1..listed.size - 1]}: 2}"
}

type Name = Text where not it.is_empty()

data Part { name: Text, length: Int }
Part is Ordered

data Tag { word: Text }
Tag is Ordered

Tag is Shown {
  fn text(self) -> Text { "({@word}, 0)" }
}

test "any element prints as it does in a list" (
  text: Text,
  char: Char,
  number: Int,
  name: Name,
  part: Part,
  tag: Tag,
) {
  expect_printed_as_in_list(text)
  expect_printed_as_in_list(char)
  expect_printed_as_in_list(number)
  expect_printed_as_in_list(name)
  expect_printed_as_in_list(part)
  expect_printed_as_in_list(tag)
  expect_printed_as_in_list(([text, text], 0))
}

// A list of Ascii prints as one text, with no brackets, so it's no guide here.
test "bytes print as numbers" {
  expect "{Bag<u8>.of(['['])}" == `{91: 1}`
  expect "{Bag<Ascii>.of(['['])}" == `{91: 1}`
}

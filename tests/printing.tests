// Checks how bags print.
import bag { Bag }

test "texts are printed in double quotes, with escapes" {
  expect "{Bag<Text>.of(["a: 1, b"])}" == `{"a: 1, b": 1}`
  expect "{Bag<Text>.of(["a", "b"])}" == `{"a": 1, "b": 1}`
  awkward = Bag<Text>.of(["", " ", "a\nb", `say "hi"`])
  expect "{awkward}" == `{"": 1, " ": 1, "a\nb": 1, "say \"hi\"": 1}`
}

test "characters are printed in single quotes" {
  expect "{Bag<Char>.of("a ,a".char_list())}" == `{' ': 1, ',': 1, 'a': 2}`
}

test "other elements get no quotes" {
  expect "{Bag<Int>.of([2, -1, 2])}" == `{-1: 1, 2: 2}`
  expect "{Bag<(Text, Int)>.of([("a b", 1)])}" == `{("a b", 1): 1}`
  expect "{Bag<Text>.new()}" == `{}`
}

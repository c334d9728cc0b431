// Prints bags, their entries and their shortfalls.

part of bag

// Prints as in `{"a": 3, "b": 1}`.
Bag<T: Key + Ordered + Copy + Owned + Shown> is Shown {
  fn text(self) -> Text {
    var text = "\{"
    for at, entry in @entries() {
      if at > 0 { text.add(", ") }
      add_as_in_list(edit text, entry.element)
      text.add(": {entry.count}")
    }

    text.add("}")
    text
  }
}

// This is the usual form of a record. Without the line, Stet wouldn't let an importer print an
// entry whose element holds a text or a list.
Entry<T: Shown + Copy> is Shown {
  fn text(self) -> Text {
    var text = "Entry \{ element: "
    add_as_in_list(edit text, @element)
    text.add(", count: {@count} }")
    text
  }
}

// Prints as in `short of {"nut": 5}`.
Short<T: Key + Ordered + Copy + Owned + Shown> is Shown {
  fn text(self) -> Text { "short of {@shortfall}" }
}

// Prints an element as a list would, so a text or a character gets its quotes and escapes. A tuple
// prints its parts in the same way, and is used here since a list of Ascii prints as one bare text.
fn add_as_in_list<T: Shown + Copy>(edit text: Text, element: T) {
  text.add("{(element, 0)}".trim_prefix("(").trim_suffix(", 0)"))
}

import ./helpers { span }

// Selects in the story what's between the brackets in a reader's text.
fn selected(text: Str, bracketed: Str) -> Selection {
  (head, some(rest)) = bracketed.cut('[') else panic("it has a [")
  (middle, some(tail)) = rest.cut(']') else panic("it has a ]")
  story = Story(text)
  align(story, "{head}{middle}{tail}").select(story, head.size, head.size + middle.size)
}

test "accents, line ends, a byte-order mark and the last line breaks don't count" {
  text = "t{each("é", "e\u{301}")}{each("\n", "\r\n", "\r")}solo{each("", "\n", "\r\n\r\n")}"
  bracketed = each("", "\u{feff}")
    + "t{each("é", "e\u{301}")}{each("\n", "\r\n", "\r")}[solo]{each("", "\n", "\r\n\r\n")}"
  expect selected(text, bracketed) == Selection { span: span(3, 7) }
  expect selected("\u{feff}{text}", bracketed) == Selection { span: span(4, 8) }
}

test "the story's byte-order mark is never selected" {
  bracketed = each("[a]", "\u{feff}[a]", "[\u{feff}a]")
  expect selected("\u{feff}a", bracketed) == Selection { span: span(1, 2) }
}

test "a difference that counts is found at its first letter" {
  story = Story("té\nsolo\n")
  expect align(story, "te\nsolo\n") fails Difference { byte: 1, letter: 1 }
  expect align(story, "té\n\nsolo\n") fails Difference { byte: 4, letter: 3 }
  expect align(story, "té\nsolo \n") fails Difference { byte: 8, letter: 7 }
  expect align(story, "té\nsolo\n\nfin") fails Difference { byte: 9, letter: 8 }
  expect align(story, "té\n") fails Difference { byte: 4, letter: 3 }
  expect align(story, "") fails Difference { byte: 0, letter: 0 }
}

test "nothing can be selected on or after an added line break" {
  expect selected("a\n", "a\n[]\n") == Selection { span: span(2, 2) }
  expect selected("a\n", each("a\n\n[]", "a\n[\n]", "[a\n\n]")) fails Difference {
    byte: 2,
    letter: 2,
  }
}

test "a letter that's cut keeps the story's spelling, if that can be cut there" {
  for (letter, bracketed, before, after) in [
    ("e\u{301}", "e[]\u{301}", "e", "\u{301}"),
    ("u\u{308}\u{301}", "ü[]\u{301}", "u\u{308}", "\u{301}"),
    ("ü\u{301}", "u\u{308}[]\u{301}", "ü", "\u{301}"),
    ("é", "e[]\u{301}", "e", "\u{301}"),
    ("e\u{323}\u{302}", "ê[]\u{323}", "ê", "\u{323}"),
    ("\n", "\r[]\n", "\r", "\n"),
  ] {
    expect selected(letter, bracketed) == Selection { span: span(0, 1), before, after }
  }
}

test "only a change keeps both halves of a CR LF that's a lone CR in the story" {
  story = Story("a\rb")
  aligned = align(story, "a\r\nb")
  expect aligned.select(story, 2, 2) == Selection { span: span(2, 2) }
  expect aligned.select_for_change(story, 2, 2)
    == Selection { span: span(1, 2), before: "\r", after: "\n" }
}

expect selected("a\r", "a\r[]\n") == Selection { span: span(2, 2) }
expect selected("", "[]\n") == Selection { span: span(0, 0) }

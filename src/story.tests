fn whole(start: Size, end: Size) -> Selection { Selection { span: Span { start, end } } }

test "an accent, a flag and a CR LF are each part of one letter" {
  story = Story("e\u{301}🇦🇷\r\nñ")
  expect story.letter_count() == 4 and story.character_count() == 7
  expect story.passage(Span { start: 0, end: 2 }) == "e\u{301}🇦🇷"
  expect story.position(1) == "1:2" and story.position(3) == "2:1"
}

expect Story("a{each("\n", "\r\n", "\r")}b").position(2) == "2:1"

test "a selection that splits a letter takes in all of it" {
  story = Story("cafe\u{301}s")
  accented = Span { start: 3, end: 4 }
  expect story.select(0, 5) == whole(0, 4)
  expect story.select(3, 4) == Selection { span: accented, after: "\u{301}" }
  expect story.select(4, 5) == Selection { span: accented, before: "e" }
  expect story.select(4, 4) == Selection { span: accented, before: "e", after: "\u{301}" }
  expect story.select(6, 6) == whole(5, 5)
}

test "offsets and columns don't count a byte-order mark" {
  story = Story("\u{feff}ab")
  expect story.passage(story.select(0, 1).span) == "a"
  expect story.select(0, 0) == whole(1, 1)
  expect story.position(1) == "1:1"
}

test "a quote is found however its accents and line ends are spelled" {
  story = Story("un {each("café", "cafe\u{301}")}{each("\n", "\r\n")}solo")
  expect story.find("{each("café", "cafe\u{301}")}{each("\n", "\r\n")}s") == [whole(3, 9)]
}

test "a quote only matches part of a letter if it matches nowhere else" {
  expect Story("esta\u{301} esta").find("esta") == [whole(5, 9)]
  expect Story("esta\u{301}").find("esta") == [Selection { ..whole(0, 4), after: "\u{301}" }]
  expect Story("está").find("esta").is_empty()
}

test "a quote that splits a letter is found however its other letters are spelled" {
  expect Story("el\r\ncafe\u{301}").find("el\ncafe")
    == [Selection { ..whole(0, 7), after: "\u{301}" }]
  expect Story("ma\u{301}s te\u{301}, más te\u{301}").find("más te").size == 2
}

expect Story("jajaja").find("jaja") == [whole(0, 4), whole(2, 6)]
expect Story("").find("a").is_empty()

test "a selection is the characters asked for, inside whole letters" (text: Text, a: u8, b: u8) {
  characters = text.trim_prefix("\u{feff}").char_list()
  start = Int(a) % (characters.size + 1)
  end = start + Int(b) % (characters.size + 1 - start)
  var wanted = ""
  for character in characters[start..end] { wanted.push_char(character) }

  story = Story(text)
  selection = story.select(start, end)
  expect story.passage(selection.span) == "{selection.before}{wanted}{selection.after}"
}

// Returns each selection that isn't empty, in order, with what it reads as.
fn all_selections(story: Story) -> List<(Selection, Text)> {
  characters = story.text.char_list()
  var selections = List<(Selection, Text)>()
  for start in 0..characters.size {
    var selected = ""
    for last in start..characters.size {
      selected.push_char(characters[last])
      selections.push((story.select(start, last + 1), unicode.nfc(selected.replace("\r\n", "\n"))))
    }
  }

  selections
}

const scraps: List<Text> = ["e", "é", "e\u{301}", "\n", "\r\n", "👍🏽"]

test "any spelling of any selection finds just the places that read the same" {
  for a in scraps {
    for b in scraps {
      for c in scraps {
        for d in scraps { expect_to_find_all(Story("{a}{b}{c}{d}")) }
      }
    }
  }
}

fn expect_to_find_all(story: Story) {
  // To start at the LF of a CR LF reads the same as to start at its CR, and isn't another place.
  selections = all_selections(story).filter(each => each.0.before != "\r")
  for (_, reading) in selections {
    alike = selections.filter(each => each.1 == reading).map(each => each.0)
    unsplit = alike.filter(each => not each.splits_a_letter())
    for quote in [reading, unicode.nfd(reading), reading.replace("\n", "\r\n")] {
      expect story.find(quote) == if unsplit.is_empty() { alike } else { unsplit }
    }
  }
}

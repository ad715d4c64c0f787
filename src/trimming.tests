import ./helpers { reading, span, texts_of }

// Trims a suggestion on all of the text, and shows what's left in brackets.
fn trimmed(text: Str, typed: Str) -> Text {
  (before, passage, replacement, after) = parts(text, typed)
  "{before}[{passage}>{replacement}]{after}"
}

fn parts(text: Str, typed: Str) -> (Text, Text, Text, Text) {
  story = Story(text)
  (left, replacement) = trim(story, span(0, story.letter_count()), typed)
  before = story.passage(span(0, left.start))
  after = story.passage(span(left.end, story.letter_count()))
  (before, story.passage(left), replacement, after)
}

test "what's left is one substitution, insertion or deletion" {
  expect trimmed("no le preguntó nada.", "no le dijo nada.") == "no le [preguntó>dijo] nada."
  expect trimmed("Vio la casa.", "Vio la vieja casa.") == "Vio la [>vieja ]casa."
  expect trimmed("a b c d e", "a x c y e") == "a [b c d>x c y] e"
  expect trimmed("a b", "") == "[a b>]" and trimmed("", "a b") == "[>a b]"
}

test "the start is trimmed before the end" {
  expect trimmed("muy muy cerca", "muy cerca") == "muy [muy >]cerca"
  expect trimmed("no", "no no") == "no[> no]"
}

test "a word is kept whole, with its punctuation" {
  expect trimmed("Después se fue.", "Después, se fue.") == "[Después>Después,] se fue."
  expect trimmed("lo deshizo ya", "lo hizo ya") == "lo [deshizo>hizo] ya"
  expect trimmed("5\u{a0}km", "6\u{a0}km") == "[5\u{a0}km>6\u{a0}km]"
}

test "each space, tab and line break is a gap of its own" {
  gap = each(" ", "\t", "\n", "\r\n", "\r")
  expect trimmed("a{gap}b{gap}c", "a{gap}x{gap}c") == "a{gap}[b>x]{gap}c"
  expect trimmed("a{gap}{gap}b", "a{gap}b") == "a{gap}[{gap}>]b"
  expect trimmed("a b", "a\tb") == "a[ >\t]b"
}

test "how accents and line ends are encoded doesn't count" {
  ours = "{each("té", "te\u{301}")}{each("\n", "\r\n", "\r")}"
  theirs = "{each("té", "te\u{301}")}{each("\n", "\r\n", "\r")}"
  expect trimmed("{ours}a {ours}", "{theirs}b {theirs}") == "{ours}[a>b] {ours}"
  expect trimmed(ours, theirs) == "[{ours}>{theirs}]"
}

test "a space isn't parted from its accent" {
  expect trimmed("a \u{301}b", "a b") == "a[ \u{301}b> b]"
  expect trimmed("a \u{301}b", "c \u{301}b") == "[a>c] \u{301}b"
}

test "two line breaks never become one CR LF" {
  expect trimmed("a\nb", "c\r\r\nb") == "[a\n>c\r\r\n]b"
  expect trimmed("a\rb", "a\n\nb") == "a[\r>\n\n]b"
  expect trimmed("a\rb\nc", "a\n\nc") == "a[\rb>\n]\nc"
}

test "a line break is only kept if what's left in the end needs it" {
  expect trimmed("\r \r", "\r\n\n") == "\r[ >]\r"
}

// Returns the words and gaps, each in one spelling.
fn words_and_gaps(text: Str) -> List<Text> {
  var spaced = reading(text)
  for gap in [" ", "\n"] { spaced = spaced.replace(gap, "|{gap}|") }
  spaced.split('|').filter(each => not each.is_empty()).map(each => "{each}")
}

test "any short suggestion loses just the words and gaps that both sides begin and end with" {
  texts = texts_of(["a", "b", " "], 4)
  for text in texts {
    for typed in texts {
      var ours = words_and_gaps(text), theirs = words_and_gaps(typed), head = ""
      while text != typed and ours.first() == theirs.first() {
        head.add(ours.remove(0))
        _ = theirs.remove(0)
      }

      while text != typed and ours.last() == theirs.last() { _ = (ours.pop(), theirs.pop()) }
      expect trimmed(text, typed).starts_with("{head}[{ours.join("")}>{theirs.join("")}]")
    }
  }
}

test "what's left reads as the reader asked, and would lose no more if they had selected it" {
  texts = texts_of(["e", "é", "\u{301}", " ", "\r", "\n"], 3)
  for text in texts {
    for typed in texts {
      (before, passage, replacement, after) = parts(text, typed)
      expect words_and_gaps(before + replacement + after) == words_and_gaps(typed)
      left = span(Story(before).letter_count(), Story(before + passage).letter_count())
      expect trim(Story(text), left, replacement) == (left, replacement)
    }
  }
}

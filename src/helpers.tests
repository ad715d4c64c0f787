// Shorthand for the tests of several modules.
import random
import unicode
import ./marks { Mark }
import ./span { Span }

pub fn span(start: Size, end: Size) -> Span { Span { start, end } }

pub fn comment(writer: Str, start: Size, end: Size, text: Str = "") -> Mark {
  Mark { source: "{writer}.json", writer, kind: :comment, span: span(start, end), comment: text }
}

pub fn suggestion(writer: Str, start: Size, end: Size, replacement: Str) -> Mark {
  Mark { ..comment(writer, start, end), kind: :suggestion(replacement) }
}

// Returns every text that's made of this many scraps or fewer.
pub fn texts_of(scraps: [Text], length: Int) -> List<Text> {
  if length == 0 { return [""] }
  shorter = texts_of(scraps, length - 1)
  scraps.flat_map(scrap => shorter.map(text => scrap + text)) + [""]
}

pub fn pick(edit rng: random.Rng, choices: [Text]) -> Text { choices[rng.below(choices.size)] }

// One spelling for all ways of encoding accents, and for an LF and a CR LF.
pub fn standard(text: Str) -> Text { unicode.nfc(text.replace("\r\n", "\n")) }

// The same, but a lone CR reads as an LF too.
pub fn reading(text: Str) -> Text { standard(text).replace("\r", "\n") }

// Returns where each code point starts, and then where the text ends.
pub fn offsets_of(text: Str) -> List<Int> {
  unicode.char_indices(text).map(((at, _)) => Int(at)) + [text.size]
}

// Returns where each letter starts, and then where the text ends.
pub fn edges_of(text: Str) -> List<Int> {
  var edges: List<Int> = [0]
  for letter in unicode.graphemes(text) { edges.push(edges[edges.size - 1] + letter.size) }
  edges
}

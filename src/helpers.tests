// Shorthand for the tests of several modules.
import ./marks { Mark }
import ./span { Span }

pub fn span(start: Size, end: Size) -> Span { Span { start, end } }

pub fn comment(writer: Str, start: Size, end: Size, text: Str = "") -> Mark {
  Mark { source: "{writer}.json", writer, kind: :comment, span: span(start, end), comment: text }
}

pub fn suggestion(writer: Str, start: Size, end: Size, replacement: Str) -> Mark {
  Mark { ..comment(writer, start, end), kind: :suggestion(replacement) }
}

// Returns every text that's made of this many scraps or fewer.
pub fn texts_of(scraps: [Text], length: Int) -> List<Text> {
  if length == 0 { return [""] }
  shorter = texts_of(scraps, length - 1)
  scraps.flat_map(scrap => shorter.map(text => scrap + text)) + [""]
}

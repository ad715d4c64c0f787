// The author's text, as a row of letters. A letter is what a person sees as one character, such as
// an "e" with its accent, a flag or a CR LF.
import unicode
import ./line_breaks { is_line_break, line_break_bytes }
import ./span { Span }

pub const byte_order_mark = "\u{feff}"

pub type Story {
  pub readonly text: Text,
  // The same letters, each in its standard spelling, for searching and comparing.
  pub readonly standard: Text,
  // The size of `standard` without its last line breaks, which may be too many to skip each time.
  body_size: Size,
  // Where each letter starts, and then where the story ends.
  edges: List<Edge>,
} where edges.size > 0
  claim @body_size == @standard.bytes.trim_end_chars(line_break_bytes).size

  // The letters are in order, and are all of the text.
  claim @edges[0].byte == 0 and @edges[@edges.size - 1].byte == @text.size
  claim @edges[0].standard_byte == 0 and @edges[@edges.size - 1].standard_byte == @standard.size
  claim are_in_order(@edges)
  claim every edge in @edges {
    @text.bytes.is_boundary(edge.byte) and @standard.bytes.is_boundary(edge.standard_byte)
  }

// A place between two letters.
data Edge {
  byte: Size,
  standard_byte: Size,
  character: Size,  // This is in code points, and leaves out a byte-order mark.
  line: Size,
  column: Size,
}

spec fn are_in_order(edges: [Edge]) -> Bool {
  every j in 0..edges.size {
    every i in 0..j {
      edges[i].byte <= edges[j].byte and edges[i].standard_byte <= edges[j].standard_byte
    }
  }
}

// Keyboards spell "é" with one code point or two, and end a line with LF or CR LF. This gives one
// spelling to texts that read the same. A lone CR stays as it is, so here it isn't an LF.
pub fn standard_spelling(text: Str) -> Text {
  claim result == spelled(text)

  unicode.nfc(text.replace("\r\n", "\n"))
}

pub spec fn spelled(text: [u8]) -> [u8] {
  opaque
  unicode.nfc_spec(text.replace("\r\n", "\n"))
}

// Compares two letters, however their accents and line ends are encoded. Here a lone CR is an LF.
pub fn read_alike(ours: Str, theirs: Str) -> Bool {
  claim result == are_alike(ours, theirs)

  ours == theirs
    or (is_line_break(ours) and is_line_break(theirs))
    or standard_spelling(ours) == standard_spelling(theirs)
}

pub spec fn are_alike(ours: [u8], theirs: [u8]) -> Bool {
  spelled(ours) == spelled(theirs) or (is_line_end(ours) and is_line_end(theirs))
}

spec fn is_line_end(letter: [u8]) -> Bool { letter == "\n" or letter == "\r\n" or letter == "\r" }

pub fn Story.new(text: Str) -> Story {
  claim result.text == text

  var edge = Edge { byte: 0, standard_byte: 0, character: 0, line: 1, column: 1 }
  var edges: List<Edge> = [edge], standard = "", letters = unicode.graphemes(text)
  while not letters.rest.is_empty() {
    invariant letters.rest == text.bytes[edge.byte..]
    invariant every each in edges {
      text.bytes.is_boundary(each.byte) and standard.bytes.is_boundary(each.standard_byte)
    }

    letter = letters.next() else panic("any text starts with a letter")
    is_visible = edge.byte > 0 or letter != byte_order_mark
    standard.add(standard_spelling(letter))
    edge.byte += letter.size
    edge.standard_byte = standard.size
    if is_line_break(letter) {
      edge.line += 1
      edge.column = 1
    } else if is_visible {
      edge.column += 1
    }

    if is_visible { edge.character += letter.char_count() }
    edges.push(edge)
  }

  body_size = standard.bytes.trim_end_chars(line_break_bytes).size
  Story { text, standard, body_size, edges }
}

// Returns `standard` without the line breaks at its very end.
pub fn Story.body(self) -> [u8] {
  claim result == @standard.bytes.trim_end_chars(line_break_bytes)

  @standard.bytes[..@body_size]
}

pub fn Story.letter_count(self) -> Size { @edges.size - 1 }

pub fn Story.character_count(self) -> Size { @edges[@letter_count()].character }

// Where a letter starts in `text`, and in `standard`.
pub spec fn Story.byte_at(self, letter: Size) -> Int {
  claim 0 <= result <= @text.size

  @edges[min(letter, @edges.size - 1)].byte
}

pub spec fn Story.standard_byte_at(self, letter: Size) -> Int {
  claim 0 <= result <= @standard.size

  @edges[min(letter, @edges.size - 1)].standard_byte
}

// The author's text, byte for byte, with one passage replaced.
pub spec fn Story.rewritten(self, span: Span, replacement: [u8]) -> [u8] {
  @text.bytes[..@byte_at(span.start)] + replacement + @text.bytes[@byte_at(span.end)..]
}

// How that would read, which is the same for all ways of spelling it.
pub spec fn Story.reading(self, span: Span, replacement: [u8]) -> [u8] {
  @standard.bytes[..@standard_byte_at(span.start)]
    + spelled(replacement)
    + @standard.bytes[@standard_byte_at(span.end)..]
}

// Returns these letters exactly as the author wrote them.
pub fn Story.passage(self, span: Span) -> Str {
  claim result == @text.bytes[@byte_at(span.start)..@byte_at(span.end)]

  @text[@edges[span.start].byte..@edges[span.end].byte]
}

pub fn Story.letter(self, index: Size) -> Str { @passage(Span { start: index, end: index + 1 }) }

// Returns where a letter starts in `standard`.
pub fn Story.standard_offset(self, letter: Size) -> Size { @edges[letter].standard_byte }

// Returns the line and the column of a letter, as in "3:14".
pub fn Story.position(self, letter: Size) -> Text {
  "{@edges[letter].line}:{@edges[letter].column}"
}

// What a reader selected: the whole letters, and the parts of the first and last that they left
// out.
pub data Selection { span: Span, before: Text = "", after: Text = "" }

pub fn Selection.splits_a_letter(self) -> Bool { not @before.is_empty() or not @after.is_empty() }

// Selects from one code point up to another.
pub fn Story.select(self, start: Size, end: Size) -> Selection {
  require start <= end <= @character_count()

  @select_bytes(@byte_of(start), @byte_of(end))
}

fn Story.byte_of(self, character: Size) -> Size {
  edge = @edges[@edges.partition_point(each => each.character <= character) - 1]
  var byte = edge.byte
  for _ in edge.character..character {
    (_, size) = @text.bytes.decode_char(byte) else panic("the story has that many characters")
    byte += size
  }

  byte
}

fn Story.select_bytes(self, start: Size, end: Size) -> Selection {
  claim result.span.end <= @letter_count()

  span = Span {
    start: @edges.partition_point(edge => edge.byte <= start) - 1,
    end: @edges.partition_point(edge => edge.byte < end),
  }

  Selection {
    span,
    before: @text[@edges[span.start].byte..start],
    after: @text[end..@edges[span.end].byte],
  }
}

// Returns each place where the quote appears as whole letters. If there's none, returns the places
// where it appears with part of a letter. Either way, whole letters match however they're spelled.
pub fn Story.find(self, quote: Str) -> List<Selection> {
  require not quote.is_empty()
  claim every each in result { each.span.end <= @letter_count() }

  whole = @find_whole_letters(quote)
  if whole.is_empty() { @find_with_parts(quote) } else { whole.map(span => Selection { span }) }
}

fn Story.find_whole_letters(self, quote: Str) -> List<Span> {
  require not quote.is_empty()
  claim every span in result { span.end <= @letter_count() }

  wanted = standard_spelling(quote)
  var found = List<Span>()
  for at in occurrences(@standard, wanted) {
    start = @letter_at_standard_byte(at) else continue
    end = @letter_at_standard_byte(at + wanted.size) else continue
    found.push(Span { start, end })
  }

  found
}

// The quote's first letter, its last or both may be parts, which have to match byte for byte.
fn Story.find_with_parts(self, quote: Str) -> List<Selection> {
  claim every each in result { each.span.end <= @letter_count() }

  // These include the places where the quote has no whole letter.
  var ranges: List<(Size, Size)> = occurrences(@text, quote).map(at => (at, at + quote.size))
  first = unicode.first_graphemes(quote, 1)
  last = quote[unicode.grapheme_start(quote, quote.size - 1)..]
  for (head, tail) in [(first, ""), ("", last), (first, last)] {
    if head.size + tail.size >= quote.size { continue }
    for span in @find_whole_letters(quote[head.size..quote.size - tail.size]) {
      start = @edges[span.start].byte
      end = @edges[span.end].byte
      if @text[..start].ends_with(head) and @text[end..].starts_with(tail) {
        ranges.push((start - head.size, end + tail.size))
      }
    }
  }

  ranges.sort()
  ranges.dedup()

  // A place that starts at the LF of a CR LF has also been found from its CR.
  ranges.map(((start, end)) => @select_bytes(start, end)).filter(each => each.before != "\r")
}

fn Story.letter_at_standard_byte(self, byte: Int) -> Size? {
  letter = @edges.partition_point(edge => edge.standard_byte < byte)
  if @edges[letter].standard_byte == byte { letter } else { none }
}

// Returns the offset of each occurrence, including those that overlap another.
fn occurrences(text: [u8], wanted: [u8]) -> List<Size> {
  var offsets = List<Size>(), from = 0
  while text[from..].find_bytes(wanted) is some(distance) {
    offsets.push(from + distance)
    from += distance + 1
  }

  offsets
}

// Lines up a reader's text with the story, letter by letter, since an editor may have respelled it.
import unicode
import ./line_breaks { has_only_line_breaks }
import ./span { Span }
import ./story { Selection, Story, are_alike, byte_order_mark, read_alike }

pub type Alignment {
  text: Str,
  // Where each of the story's letters starts in the text, and then where the last one ends. It
  // leaves out the line breaks at the end that only one of the two has.
  edges: List<Size>,
} where edges.size > 0
  claim every j in 0..@edges.size {
    every i in 0..j { @edges[i] <= @edges[j] }
  }

// The byte of the text, and the letter of the story, at which the two part ways.
pub data Difference { byte: Size, letter: Size }

pub fn align(story: Story, text: Str) -> Alignment {
  claim if succeeds { result.fits(story) and result.matches(story, text) }

  body = text.trim_prefix(byte_order_mark)
  var byte: Size = text.size - body.size
  var edges: List<Size> = [byte]
  if story.text.starts_with(byte_order_mark) { edges.push(byte) }
  var letters = unicode.graphemes(body)
  while letters.next() is some(letter) {
    invariant letters.rest == text.bytes[byte..] and edges[edges.size - 1] == byte
    invariant have_same_letters(story, text, edges)

    index = edges.size - 1
    if index == story.letter_count() or not read_alike(letter, story.letter(index)) { break }
    byte += letter.size
    edges.push(byte)
  }

  alignment = Alignment { text, edges }
  end = alignment.end()
  unmatched = story.passage(Span { start: end.letter, end: story.letter_count() })
  if not has_only_line_breaks(text[end.byte..]) or not has_only_line_breaks(unmatched) { fail end }
  alignment
}

fn Alignment.end(self) -> Difference {
  Difference { byte: @edges[@edges.size - 1], letter: @edges.size - 1 }
}

// Returns true if this byte of the text is a whole letter or more beyond that place in the story.
pub fn Alignment.is_past(self, story: Story, byte: Size, place: Size) -> Bool {
  byte > @end().byte or @point(story, byte).span.start > place
}

// Selects in the story what these bytes select in the text.
pub fn Alignment.select(self, story: Story, start: Size, end: Size) -> Selection {
  require start <= end
  claim fails == (end > @edges[@edges.size - 1])
  claim if succeeds and @fits(story) { result.span.end <= story.letter_count() }
  claim if succeeds { @has_marked_letters(result.span, start, end) }

  if end > @end().byte { fail @end() }
  between(@point(story, start), @point(story, end))
}

// The same, but a change inside a CR LF makes a line break of each half, so it needs both even if
// the story has a lone CR there. This is the first of the three steps that src/fusing.stet lists.
pub fn Alignment.select_for_change(self, story: Story, start: Size, end: Size) -> Selection {
  require start <= end
  claim fails == (end > @edges[@edges.size - 1])
  claim if succeeds and @fits(story) { result.span.end <= story.letter_count() }
  claim if succeeds { @has_marked_letters(result.span, start, end) }

  if end > @end().byte { fail @end() }
  first = @halves_of_cr_lf(start) else @point(story, start)
  last = @halves_of_cr_lf(end) else @point(story, end)
  between(first, last)
}

fn between(first: Selection, last: Selection) -> Selection {
  Selection { span: first.span.hull(last.span), before: first.before, after: last.after }
}

fn Alignment.point(self, story: Story, byte: Size) -> Selection {
  letter = @letter_at(byte)
  if byte <= @edges[letter] {
    return Selection { span: Span { start: letter, end: letter } }
  }

  typed = (@text[@edges[letter]..byte], @text[byte..@edges[letter + 1]])
  (before, after) = cut_after(story.letter(letter), typed.0) else typed
  span = Span { start: letter, end: letter + 1 }
  if not after.is_empty() { return Selection { span, before, after } }

  // The middle of a CR LF is the end of the story's lone CR.
  Selection { span: Span { start: span.end, end: span.end } }
}

// Returns none unless the byte is in the middle of a CR LF. One that's the last letter is left to
// `point`, as an editor may just have added its LF at the very end.
fn Alignment.halves_of_cr_lf(self, byte: Size) -> Selection? {
  letter = @letter_at(byte)
  if byte <= @edges[letter] or letter + 1 >= @end().letter { return none }
  if @text[@edges[letter]..@edges[letter + 1]] != "\r\n" { return none }
  Selection { span: Span { start: letter, end: letter + 1 }, before: "\r", after: "\n" }
}

fn Alignment.letter_at(self, byte: Size) -> Size {
  at = max(byte, @edges[0])  // A tag before a byte-order mark is at the start of the story.
  @edges.partition_point(edge => edge <= at) - 1
}

// Cuts a letter after the part that reads as `head`. Returns none if its spelling has no such part.
fn cut_after(letter: Str, head: Str) -> (Str, Str)? {
  wanted = unicode.nfd(head)
  var size = 0, decomposed_size = 0
  for character in letter.chars {
    if decomposed_size >= wanted.size { break }
    size += character.utf8_size()
    decomposed_size += unicode.nfd("{character}").size
  }

  if unicode.nfd(letter[..size]) == wanted { (letter[..size], letter[size..]) } else { none }
}

// The rest is what the claims above mean.

pub spec fn Alignment.fits(self, story: Story) -> Bool { @edges.size <= story.letter_count() + 1 }

// The span has each letter that was marked whole, and none that was left untouched.
spec fn Alignment.has_marked_letters(self, span: Span, start: Size, end: Size) -> Bool {
  every i in 0..@edges.size - 1 {
    (if start <= @edges[i] < @edges[i + 1] <= end { span.start <= i < span.end })
      and (if @edges[i + 1] <= start { i < span.start })
      and (if end <= @edges[i] < @edges[i + 1] { span.end <= i })
  }
}

// The two have the same letters, and after those only line breaks.
spec fn Alignment.matches(self, story: Story, text: [u8]) -> Bool {
  have_same_letters(story, text, @edges)
    and are_line_breaks(text[@edges[@edges.size - 1]..])
    and are_line_breaks(story.text.bytes[story.byte_at(@edges.size - 1)..])
}

spec fn have_same_letters(story: Story, text: [u8], edges: [Size]) -> Bool {
  first = if story.text.starts_with("\u{feff}") { 1 } else { 0 }
  first < edges.size <= story.letter_count() + 1
    and edges[first] == (if text.starts_with("\u{feff}") { 3 } else { 0 })
    and (every edge in edges { edge <= text.size })
    and every i in first..edges.size - 1 {
      edges[i] <= edges[i + 1]
        and are_alike(
          text[edges[i]..edges[i + 1]],
          story.text.bytes[story.byte_at(i)..story.byte_at(i + 1)],
        )
    }
}

spec fn are_line_breaks(text: [u8]) -> Bool {
  every byte in text { byte is '\n' | '\r' }
}

// Lines up a reader's text with the story, letter by letter, since an editor may have respelled it.
import unicode
import ./span { Span }
import ./story { Selection, Story, byte_order_mark, is_line_break, standard_spelling }

pub type Alignment {
  text: Str,
  // Where each of the story's letters starts in the text, and then where the last one ends. It
  // leaves out the line breaks at the end that only one of the two has.
  edges: List<Size>,
} where edges.size > 0

// The byte of the text, and the letter of the story, at which the two part ways.
pub data Difference { byte: Size, letter: Size }

pub fn align(story: Story, text: Str) -> Alignment {
  body = text.trim_prefix(byte_order_mark)
  var byte: Size = text.size - body.size
  var edges: List<Size> = [byte]
  if story.text.starts_with(byte_order_mark) { edges.push(byte) }
  for letter in unicode.graphemes(body) {
    index = edges.size - 1
    if index == story.letter_count() or not read_alike(letter, story.letter(index)) { break }
    byte += letter.size
    edges.push(byte)
  }

  alignment = Alignment { text, edges }
  end = alignment.end()
  unmatched = story.passage(Span { start: end.letter, end: story.letter_count() })
  if not has_only_line_breaks(text[end.byte..]) or not has_only_line_breaks(unmatched) { fail end }
  alignment
}

fn read_alike(ours: Str, theirs: Str) -> Bool {
  ours == theirs
    or (is_line_break(ours) and is_line_break(theirs))
    or standard_spelling(ours) == standard_spelling(theirs)
}

fn has_only_line_breaks(text: Str) -> Bool { text.bytes.all(byte => byte is '\n' | '\r') }

fn Alignment.end(self) -> Difference {
  Difference { byte: @edges[@edges.size - 1], letter: @edges.size - 1 }
}

// Returns true if this byte of the text is a whole letter or more beyond that place in the story.
pub fn Alignment.is_past(self, story: Story, byte: Size, place: Size) -> Bool {
  byte > @end().byte or @point(story, byte).span.start > place
}

// Selects in the story what these bytes select in the text.
pub fn Alignment.select(self, story: Story, start: Size, end: Size) -> Selection {
  require start <= end

  if end > @end().byte { fail @end() }
  first = @point(story, start)
  last = @point(story, end)
  Selection { span: first.span.hull(last.span), before: first.before, after: last.after }
}

fn Alignment.point(self, story: Story, byte: Size) -> Selection {
  at = max(byte, @edges[0])  // A tag before a byte-order mark is at the start of the story.
  letter = @edges.partition_point(edge => edge <= at) - 1
  if @edges[letter] == at {
    return Selection { span: Span { start: letter, end: letter } }
  }

  typed = (@text[@edges[letter]..at], @text[at..@edges[letter + 1]])
  (before, after) = cut_after(story.letter(letter), typed.0) else typed

  // The middle of a CR LF is the end of the story's lone CR.
  if after.is_empty() {
    return Selection { span: Span { start: letter + 1, end: letter + 1 } }
  }

  Selection { span: Span { start: letter, end: letter + 1 }, before, after }
}

// Cuts a letter after the part that reads as `head`. Returns none if its spelling has no such part.
fn cut_after(letter: Str, head: Str) -> (Str, Str)? {
  wanted = unicode.nfd(head)
  var size = 0, decomposed_size = 0
  for character in letter.chars {
    if decomposed_size >= wanted.size { break }
    size += character.utf8_size()
    decomposed_size += unicode.nfd("{character}").size
  }

  if unicode.nfd(letter[..size]) == wanted { (letter[..size], letter[size..]) } else { none }
}

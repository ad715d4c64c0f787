// Trims a suggestion to the words that it changes.
import ./fusing { fuses_at_end, fuses_at_start }
import ./line_breaks { line_break_bytes }
import ./span { Span }
import ./story { Story, are_alike, read_alike }

// How many letters a passage and its replacement both lose, from their starts and from their ends.
data Cut { head: Size, tail: Size }

// Returns what's left of the passage and of its replacement.
pub fn trim(story: Story, span: Span, replacement: Str) -> (Span, Text) {
  claim span.holds(result.0)
  claim loses_only_shared_ends(story, span, Story(replacement), result.0, result.1)

  typed = Story(replacement)
  cut = give_back_line_breaks(story, span, typed, shared_ends(story, span, typed))
  (cut.rest_of(span), typed.passage(cut.rest_of(all_of(typed))))
}

fn Cut.rest_of(self, span: Span) -> Span {
  Span { start: span.start + @head, end: span.end - @tail }
}

fn all_of(text: Story) -> Span { Span { start: 0, end: text.letter_count() } }

fn shared_ends(story: Story, span: Span, typed: Story) -> Cut {
  head = shared_head(story, span, typed)

  // This is true of a lone CR that's retyped as an LF, though `proposals.changes_nothing` isn't.
  // So such a suggestion isn't trimmed, and then counts as a change.
  shares_every_letter = head == span.size() and head == typed.letter_count()
  if shares_every_letter { return Cut { head: 0, tail: 0 } }
  Cut { head, tail: shared_tail(story, span, typed, head) }
}

// These two compare letters and not words, so they read no more of the story than was typed.
fn shared_head(story: Story, span: Span, typed: Story) -> Size {
  // It's whole words and gaps that both begin with, and all of them.
  claim begin_with_same_words(story, span, typed, result)
  claim every count in 0..=min(span.size(), typed.letter_count()) {
    if begin_with_same_words(story, span, typed, count) { count <= result }
  }

  var head: Size = 0
  for i in 0..min(span.size(), typed.letter_count()) {
    invariant head <= i and begin_alike(story, span, typed, i)

    if not read_alike(story.letter(span.start + i), typed.letter(i)) { break }
    if is_word_edge(story, span, span.start + i + 1) and is_word_edge(typed, all_of(typed), i + 1) {
      head = i + 1
    }
  }

  head
}

fn shared_tail(story: Story, span: Span, typed: Story, head: Size) -> Size {
  require head <= min(span.size(), typed.letter_count())
  claim end_with_same_words(story, span, typed, result)
  claim every count in 0..=min(span.size(), typed.letter_count()) - head {
    if end_with_same_words(story, span, typed, count) { count <= result }
  }

  var tail: Size = 0
  for i in 0..min(span.size(), typed.letter_count()) - head {
    ours = span.end - 1 - i
    theirs = typed.letter_count() - 1 - i
    if not read_alike(story.letter(ours), typed.letter(theirs)) { break }
    if is_word_edge(story, span, ours) and is_word_edge(typed, all_of(typed), theirs) {
      tail = i + 1
    }
  }

  tail
}

fn is_word_edge(text: Story, span: Span, at: Size) -> Bool {
  claim result == splits_no_word(text, span, at)

  before = text.passage(Span { start: span.start, end: at }).bytes.last() else return true
  after = text.passage(Span { start: at, end: span.end }).bytes.first() else return true
  is_gap(before) or is_gap(after)
}

fn is_gap(byte: u8) -> Bool { byte is ' ' | '\t' or line_break_bytes.has(byte) }

// What's dropped keeps the story's line ends, which may not be the reader's. If that would put a CR
// before an LF, two line breaks would read as one, so the suggestion keeps the reader's own. This
// is the last of the three steps that src/fusing.stet lists.
fn give_back_line_breaks(story: Story, span: Span, typed: Story, shared: Cut) -> Cut {
  var cut = shared
  loop {
    rest = cut.rest_of(span)
    replacement = typed.passage(cut.rest_of(all_of(typed)))
    if cut.head > 0 and fuses_at_start(story, rest, replacement) {
      cut.head -= 1
    } else if cut.tail > 0 and fuses_at_end(story, rest, replacement) {
      cut.tail -= 1
    } else {
      return cut
    }
  }
}

// The rest is what the claims above mean.

// The passage and the typed text lose as many letters as each other at each end, and those read the
// same. So the story's own letters stand in for all that the reader typed and that was dropped.
pub spec fn loses_only_shared_ends(
  story: Story,
  span: Span,
  typed: Story,
  left: Span,
  replacement: [u8],
) -> Bool {
  head = left.start - span.start
  tail = span.end - left.end
  span.holds(left)
    and head + tail <= typed.letter_count()
    and replacement
      == typed.text.bytes[typed.byte_at(head)..typed.byte_at(typed.letter_count() - tail)]
    and begin_alike(story, span, typed, head)
    and end_alike(story, span, typed, tail)
}

spec fn letter_of(text: Story, index: Size) -> [u8] {
  if index >= text.letter_count() { return [] }
  text.text.bytes[text.byte_at(index)..text.byte_at(index + 1)]
}

spec fn begin_alike(story: Story, span: Span, typed: Story, count: Size) -> Bool {
  count <= min(span.size(), typed.letter_count()) and every i in 0..count {
    are_alike(letter_of(story, span.start + i), letter_of(typed, i))
  }
}

spec fn end_alike(story: Story, span: Span, typed: Story, count: Size) -> Bool {
  count <= min(span.size(), typed.letter_count()) and every i in 0..count {
    are_alike(letter_of(story, span.end - 1 - i), letter_of(typed, typed.letter_count() - 1 - i))
  }
}

spec fn begin_with_same_words(story: Story, span: Span, typed: Story, count: Size) -> Bool {
  begin_alike(story, span, typed, count)
    and splits_no_word(story, span, span.start + count)
    and splits_no_word(typed, all_of(typed), count)
}

spec fn end_with_same_words(story: Story, span: Span, typed: Story, count: Size) -> Bool {
  end_alike(story, span, typed, count)
    and splits_no_word(story, span, span.end - count)
    and splits_no_word(typed, all_of(typed), typed.letter_count() - count)
}

spec fn splits_no_word(text: Story, span: Span, at: Size) -> Bool {
  byte = text.byte_at(at)
  if text.byte_at(span.start) < byte < text.byte_at(span.end) {
    " \t\r\n".bytes.has(text.text.bytes[byte - 1]) or " \t\r\n".bytes.has(text.text.bytes[byte])
  }
}

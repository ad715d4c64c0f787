// Trims a suggestion to the words that it changes.
import ./span { Span }
import ./story { Story, read_alike }

// How many letters a passage and its replacement both lose, from their starts and from their ends.
data Cut { head: Size, tail: Size }

// Returns what's left of the passage and of its replacement.
pub fn trim(story: Story, span: Span, replacement: Str) -> (Span, Text) {
  typed = Story(replacement)
  cut = keep_line_breaks_apart(story, span, typed, shared_ends(story, span, typed))
  (cut.rest_of(span), typed.passage(cut.rest_of(all_of(typed))))
}

fn Cut.rest_of(self, span: Span) -> Span {
  Span { start: span.start + @head, end: span.end - @tail }
}

fn all_of(text: Story) -> Span { Span { start: 0, end: text.letter_count() } }

fn shared_ends(story: Story, span: Span, typed: Story) -> Cut {
  head = shared_head(story, span, typed)
  changes_nothing = head == span.size() and head == typed.letter_count()
  if changes_nothing { return Cut { head: 0, tail: 0 } }
  Cut { head, tail: shared_tail(story, span, typed, head) }
}

// These two compare letters and not words, so they read no more of the story than was typed.
fn shared_head(story: Story, span: Span, typed: Story) -> Size {
  var head: Size = 0
  for i in 0..min(span.size(), typed.letter_count()) {
    if not read_alike(story.letter(span.start + i), typed.letter(i)) { break }
    if is_word_edge(story, span, span.start + i + 1) and is_word_edge(typed, all_of(typed), i + 1) {
      head = i + 1
    }
  }

  head
}

fn shared_tail(story: Story, span: Span, typed: Story, head: Size) -> Size {
  var tail: Size = 0
  for i in 0..min(span.size(), typed.letter_count()) - head {
    ours = span.end - 1 - i
    theirs = typed.letter_count() - 1 - i
    if not read_alike(story.letter(ours), typed.letter(theirs)) { break }
    if is_word_edge(story, span, ours) and is_word_edge(typed, all_of(typed), theirs) {
      tail = i + 1
    }
  }

  tail
}

fn is_word_edge(text: Story, span: Span, at: Size) -> Bool {
  before = text.passage(Span { start: span.start, end: at }).bytes.last() else return true
  after = text.passage(Span { start: at, end: span.end }).bytes.first() else return true
  is_gap(before) or is_gap(after)
}

fn is_gap(byte: u8) -> Bool { byte is ' ' | '\t' | '\r' | '\n' }

// What's dropped keeps the story's line ends, which may not be the reader's. If that would put a CR
// before an LF, two line breaks would read as one, so the suggestion keeps the reader's own.
fn keep_line_breaks_apart(story: Story, span: Span, typed: Story, shared: Cut) -> Cut {
  var cut = shared
  loop {
    rest = cut.rest_of(span)
    before = story.passage(Span { start: 0, end: rest.start })
    middle = typed.passage(cut.rest_of(all_of(typed)))
    after = story.passage(Span { start: rest.end, end: story.letter_count() })
    if cut.head > 0 and fuse(before, if middle.is_empty() { after } else { middle }) {
      cut.head -= 1
    } else if cut.tail > 0 and fuse(if middle.is_empty() { before } else { middle }, after) {
      cut.tail -= 1
    } else {
      return cut
    }
  }
}

fn fuse(left: Str, right: Str) -> Bool { left.ends_with("\r") and right.starts_with("\n") }

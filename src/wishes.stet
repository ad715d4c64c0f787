// What a reader's suggestion asks for. These terms are only for claims, and say it without any of
// the code that joins or settles suggestions.
import ./line_breaks { line_break_bytes }
import ./marks { Mark }
import ./span { Span }
import ./story { Story }

// Line breaks at the very end don't count, unless they're all that differs from the story.
pub spec fn what_counts(story: Story, reading: [u8]) -> [u8] {
  claim (result == story.standard) == (reading == story.standard)

  bare = reading.trim_end_chars(line_break_bytes)
  if bare == story.standard.bytes.trim_end_chars(line_break_bytes) { reading } else { bare }
}

// How the story would read if this mark alone had its way.
pub spec fn wish(story: Story, mark: Mark) -> [u8] {
  opaque
  if mark.kind is :suggestion(replacement) {
    what_counts(story, story.reading(mark.span, replacement))
  } else {
    story.standard.bytes
  }
}

pub spec fn changes_something(story: Story, mark: Mark) -> Bool {
  wish(story, mark) != story.standard
}

// Putting this text on this span gives the very bytes that the mark's reader asked for.
pub spec fn carries_out(story: Story, span: Span, text: [u8], mark: Mark) -> Bool {
  opaque
  mark.kind is :suggestion(replacement)
    and story.rewritten(span, text) == story.rewritten(mark.span, replacement)
}

// Keeps two line breaks from becoming one, as a CR and an LF do when they meet.
import ./line_breaks { respell }
import ./span { Span }
import ./story { Story }

pub fn fuse(left: Str, right: Str) -> Bool { left.ends_with("\r") and right.starts_with("\n") }

// Returns the replacement, respelled if it would fuse with a line break beside its passage.
pub fn keep_apart(story: Story, span: Span, replacement: Str) -> Text {
  before = story.passage(Span { start: 0, end: span.start })
  after = story.passage(Span { start: span.end, end: story.letter_count() })

  // A deletion would bring two of the story's own together, so the CR gets an LF to itself.
  if replacement.is_empty() and fuse(before, after) { return "\n" }
  if not fuse(before, replacement) and not fuse(replacement, after) { return replacement }

  // Between a CR and an LF, the spelling of one may fuse with the other. CR LF fuses with neither.
  as_story = respell(replacement, if fuse(before, replacement) { "\r" } else { "\n" })
  if fuse(before, as_story) or fuse(as_story, after) {
    respell(replacement, "\r\n")
  } else {
    as_story
  }
}

// Keeps two line breaks from fusing into one, as a CR and an LF do when they meet (rule 13).
//
// A suggestion goes through three steps, in this order, and each guards against its own danger.
// 1. Selecting, only in a marked copy. A change inside the copy's CR LF makes two line breaks of
//    it, even if the story has a lone CR there. `Alignment.select_for_change` keeps both halves.
// 2. Respelling. What the reader typed may fuse with the story beside it. `keep_apart` below spells
//    it so that it doesn't.
// 3. Trimming. That gives the replacement new ends and new neighbors, which may fuse in their turn.
//    It isn't respelled again. Instead, `trimming.give_back_line_breaks` trims less.
import ./line_breaks { respell }
import ./span { Span }
import ./story { Story }

// Returns true if the rewrite would put an LF right after a CR that comes before its passage.
pub fn fuses_at_start(story: Story, span: Span, replacement: Str) -> Bool {
  next = if replacement.is_empty() { text_after(story, span) } else { replacement }
  fuse(text_before(story, span), next)
}

// Returns true if the rewrite would put a CR right before an LF that comes after its passage.
pub fn fuses_at_end(story: Story, span: Span, replacement: Str) -> Bool {
  previous = if replacement.is_empty() { text_before(story, span) } else { replacement }
  fuse(previous, text_after(story, span))
}

// Returns the replacement, respelled if it would fuse with a line break beside its passage.
pub fn keep_apart(story: Story, span: Span, replacement: Str) -> Text {
  if not fuses(story, span, replacement) { return replacement }

  // A deletion would bring two of the story's own together, so the CR gets an LF to itself.
  if replacement.is_empty() { return "\n" }

  // Between a CR and an LF, the spelling of one may fuse with the other. CR LF fuses with neither.
  spelling = if fuses_at_start(story, span, replacement) { "\r" } else { "\n" }
  as_story = respell(replacement, spelling)
  if fuses(story, span, as_story) { respell(replacement, "\r\n") } else { as_story }
}

fn fuses(story: Story, span: Span, replacement: Str) -> Bool {
  fuses_at_start(story, span, replacement) or fuses_at_end(story, span, replacement)
}

fn fuse(left: Str, right: Str) -> Bool { left.ends_with("\r") and right.starts_with("\n") }

fn text_before(story: Story, span: Span) -> Str {
  story.passage(Span { start: 0, end: span.start })
}

fn text_after(story: Story, span: Span) -> Str {
  story.passage(Span { start: span.end, end: story.letter_count() })
}

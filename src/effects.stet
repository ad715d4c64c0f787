// Boils a rewrite down to its effect on the story, so that identical rewrites can be looked up
// without building the whole story that each of them asks for.
import ./line_breaks { line_break_bytes }
import ./span { Span }
import ./story { Story, standard_spelling }
import ./wishes { what_counts }

// Two rewrites are identical exactly when their effects are equal.
//
// With `text` for the story in its standard spelling, an effect stands for the rewritten story
// `text[..at] + inserted + text[from..to]`. There are many ways to write one story so. An effect is
// the one with the longest first part, and then the longest last part. So deleting either "de " of
// "de de la" keeps the first "de " and the "la", and inserts nothing.
//
// Line breaks at the very end don't count, so the rewritten story is taken without them, and `to`
// is the end of the story's body. But if they're all that's altered, they stay, and `to` is its
// very end.
pub data Effect { at: Size, inserted: List<u8>, from: Size, to: Size }

// Any one of the ways to write a rewritten story: `text[..start] + replacement + text[end..to]`.
data Splice { start: Size, replacement: [u8], end: Size, to: Size }

pub fn effect_of(story: Story, span: Span, typed: Str) -> Effect {
  claim result.turns(story.standard, what_counts(story, story.reading(span, typed)))

  replacement = standard_spelling(typed)
  whole = Splice {
    start: story.standard_offset(span.start),
    replacement,
    end: story.standard_offset(span.end),
    to: story.standard.size,
  }

  bare = whole.without_last_line_breaks(story.body())
  alters_only_last_line_breaks = bare.leaves_as_it_is(story.body())
  narrow(story.standard, if alters_only_last_line_breaks { whole } else { bare })
}

// The body is the story without its own last line breaks.
fn Splice.without_last_line_breaks(self, body: [u8]) -> Splice {
  // The last line of text usually ends after the rewrite.
  if @end < body.size { return Splice { ..self, to: body.size } }

  // Otherwise it ends in the replacement, or before it if that has only line breaks.
  replacement = @replacement.trim_end_chars(line_break_bytes)
  start = if replacement.is_empty() {
    body.first_items(@start).trim_end_chars(line_break_bytes).size
  } else {
    @start
  }

  Splice { start, replacement, end: body.size, to: body.size }
}

fn Splice.leaves_as_it_is(self, body: [u8]) -> Bool {
  @start <= @end and body[@start..@end] == @replacement
}

// Returns the effect that stands for the same story as the splice.
fn narrow(text: [u8], splice: Splice) -> Effect {
  require splice.start <= text.size, splice.end <= splice.to <= text.size
  claim result.to == splice.to
    and result.spells(text, text[..splice.start] + splice.replacement + text[splice.end..splice.to])

  Splice { start, replacement, end, to } = splice
  before = text[start..]
  after = Chain { head: replacement, tail: text[end..to] }

  shorter = min(before.size, after.size())
  var prefix = 0
  while prefix < shorter and before[prefix] == after.byte(prefix) { prefix += 1 }

  var suffix = min(after.tail.size, after.size() - prefix)
  while suffix < min(to, after.size() - prefix)
      and text[to - 1 - suffix] == after.byte(after.size() - 1 - suffix) {
    suffix += 1
  }

  Effect {
    at: start + prefix,
    inserted: List.filled_by(after.size() - prefix - suffix, i => after.byte(prefix + i)),
    from: to - suffix,
    to,
  }
}

// Two runs of bytes that are read as one, which saves copying the rest of the story for each mark.
data Chain { head: [u8], tail: [u8] }

fn Chain.size(self) -> Int { @head.size + @tail.size }

fn Chain.byte(self, at: Int) -> u8 {
  if at < @head.size { @head[at] } else { @tail[at - @head.size] }
}

// The rest is what the claims above mean.

// The effect makes one text out of the other, and keeps all that it can, at the start first.
spec fn Effect.spells(self, before: [u8], after: [u8]) -> Bool {
  opaque
  kept = @to - @from
  @at <= before.size
    and @from <= @to <= before.size
    and after.size == @at + @inserted.size + kept
    and (every i in 0..@at { before[i] == after[i] })
    and (every i in 0..@inserted.size { @inserted[i] == after[@at + i] })
    and (every i in 0..kept { before[@to - 1 - i] == after[after.size - 1 - i] })
    and (@at == min(before.size, after.size) or before[@at] != after[@at])
    and (@from == 0
      or @inserted.is_empty()
      or before[@to - 1 - kept] != after[after.size - 1 - kept])
}

// And it only draws on the last line breaks if the two texts differ in nothing else.
pub spec fn Effect.turns(self, before: [u8], after: [u8]) -> Bool {
  opaque
  body = before.trim_end_chars(line_break_bytes)
  @spells(before, after)
    and @to == if after.trim_end_chars(line_break_bytes) == body { before.size } else { body.size }
}

pub proof fn effects_tell_readings_apart(
  before: [u8],
  a: Effect,
  after_a: [u8],
  b: Effect,
  after_b: [u8],
) {
  about a.turns(before, after_a), b.turns(before, after_b)

  require a.turns(before, after_a), b.turns(before, after_b)

  claim (a == b) == (after_a == after_b)
}

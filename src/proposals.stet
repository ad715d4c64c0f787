// Joins identical suggestions.
import ./conflicts { Footprint }
import ./marks { Mark }
import ./span { Span }
import ./story { Story, standard_spelling }

// One way to rewrite a passage, and the indexes of the marks that suggest it.
pub data Proposal { span: Span, replacement: Text, marks: List<Size>, footprint: Footprint }

// What a rewrite does to the story in its standard spelling, with all that stays the same trimmed
// away. Two rewrites leave the story reading the same exactly when their effects are equal.
data Effect { at: Size, removed: Size, inserted: List<u8> }

pub fn changes_nothing(story: Story, span: Span, replacement: Str) -> Bool {
  claim result == (story.reading(span, replacement) == story.standard)

  story.standard[story.standard_offset(span.start)..story.standard_offset(span.end)]
    == standard_spelling(replacement)
}

// The proposal takes up all that each of its marks does.
pub spec fn Proposal.stands_for(self, marks: [Mark]) -> Bool {
  every index in @marks {
    index < marks.size
      and @span.holds(marks[index].span)
      and @footprint.first <= Footprint.of(marks[index].span).first
      and Footprint.of(marks[index].span).last <= @footprint.last
  }
}

// Returns the proposals in the order of their footprints. Each suggestion that changes something is
// in exactly one.
pub fn collect(story: Story, marks: [Mark]) -> List<Proposal> {
  claim every proposal in result { proposal.stands_for(marks) }
  claim every j in 0..result.size {
    every i in 0..j { result[i].footprint.first <= result[j].footprint.first }
  }

  var separate = List<Proposal>()
  for index, mark in marks {
    invariant every each in separate { each.stands_for(marks) }

    :suggestion(replacement) = mark.kind else continue
    if changes_nothing(story, mark.span, replacement) { continue }
    separate.push(Proposal {
      span: mark.span,
      replacement,
      marks: [index],
      footprint: Footprint.of(mark.span),
    })
  }

  separate.sort_by(proposal => (proposal.span.start, proposal.span.end))
  var joined = List<Proposal>(), latest = Map<Effect, Size>()
  for proposal in take separate {
    invariant every each in joined { each.stands_for(marks) }

    effect = effect_of(story, proposal.span, proposal.replacement)
    if latest.get(effect) is some(at) and is_same_place(joined[at].span, proposal.span, effect) {
      joined[at].absorb(story, proposal)
    } else {
      latest[effect] = joined.size
      joined.push(proposal)
    }
  }

  joined.sort_by(proposal => proposal.footprint.first)
  joined
}

// Having the same effect isn't enough, since deleting the first "no " of "no no no" and deleting
// the second are two suggestions. But a comma inserted after "casa" is the same as "casa" →
// "casa,".
fn is_same_place(a: Span, b: Span, effect: Effect) -> Bool {
  touch = a.start <= b.end and b.start <= a.end
  a.clashes_with(b) or (touch and effect.removed == 0)
}

fn Proposal.absorb(edit self, story: Story, later: Proposal) {
  require @span.start <= later.span.start

  widened = @span.hull(later.span)
  @replacement.add(story.passage(Span { start: @span.end, end: widened.end }))
  @span = widened
  @footprint = @footprint.hull(later.footprint)
  @marks.extend(later.marks)
}

// The effect turns one text into the other, and keeps all that it can, at the start first.
spec fn Effect.turns(self, before: [u8], after: [u8]) -> Bool {
  kept = before.size - @at - @removed
  kept >= 0
    and after.size == @at + @inserted.size + kept
    and (every i in 0..@at { before[i] == after[i] })
    and (every i in 0..@inserted.size { @inserted[i] == after[@at + i] })
    and (every i in 0..kept { before[before.size - 1 - i] == after[after.size - 1 - i] })
    and (@at == min(before.size, after.size) or before[@at] != after[@at])
    and (@removed == 0
      or @inserted.is_empty()
      or before[before.size - 1 - kept] != after[after.size - 1 - kept])
}

pub proof fn effects_tell_readings_apart(
  before: [u8],
  a: Effect,
  after_a: [u8],
  b: Effect,
  after_b: [u8],
) {
  require a.turns(before, after_a), b.turns(before, after_b)
  claim (a == b) == (after_a == after_b)
}

fn effect_of(story: Story, span: Span, typed: Str) -> Effect {
  claim result.turns(story.standard, story.reading(span, typed))
  claim if span.is_point() { result.removed == 0 }

  start = story.standard_offset(span.start)
  end = story.standard_offset(span.end)
  before = story.standard.bytes[start..]
  replacement = standard_spelling(typed)
  after = Spliced { head: replacement.bytes, tail: story.standard.bytes[end..] }

  shorter = min(before.size, after.size())
  var prefix = 0
  while prefix < shorter and before[prefix] == after.byte(prefix) { prefix += 1 }

  var suffix = min(after.tail.size, shorter - prefix)
  while prefix + suffix < shorter
      and before[before.size - 1 - suffix] == after.byte(after.size() - 1 - suffix) {
    suffix += 1
  }

  Effect {
    at: start + prefix,
    removed: before.size - prefix - suffix,
    inserted: List.filled_by(after.size() - prefix - suffix, i => after.byte(prefix + i)),
  }
}

// Two runs of bytes that are read as one, which saves copying the rest of the story for each mark.
data Spliced { head: [u8], tail: [u8] }

fn Spliced.size(self) -> Int { @head.size + @tail.size }

fn Spliced.byte(self, at: Int) -> u8 {
  if at < @head.size { @head[at] } else { @tail[at - @head.size] }
}

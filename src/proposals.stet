// Joins identical suggestions.
part proofs/proposals

import ./conflicts { Footprint, overlap }
import ./marks { Mark, are_in }
import ./span { Span }
import ./story { Story, standard_spelling }
import ./wishes { carries_out, changes_something, wish }

// One way to rewrite a passage, and the indexes of the marks that suggest it.
pub data Proposal { span: Span, replacement: Text, marks: List<Size>, footprint: Footprint }

// What a rewrite does to the story in its standard spelling, with all that stays the same trimmed
// away. Two rewrites leave the story reading the same exactly when their effects are equal.
data Effect { at: Size, removed: Size, inserted: List<u8> }

pub fn changes_nothing(story: Story, span: Span, replacement: Str) -> Bool {
  claim result == (story.reading(span, replacement) == story.standard)

  story.standard[story.standard_offset(span.start)..story.standard_offset(span.end)]
    == standard_spelling(replacement)
}

// Returns the proposals in the order of their footprints.
pub fn collect(story: Story, marks: [Mark]) -> List<Proposal> {
  proved require are_in(story, marks)
  claim never panics
  claim every each in result { each.span.end <= story.letter_count() }

  // Only identical suggestions are joined, and their proposal does what they ask, where they ask
  // it.
  claim are_sound(result, story, marks)

  // Each suggestion that changes something is in exactly one.
  claim leave_none_out(result, story, marks), share_no_mark(result)

  // None that should be joined are left apart, to become each other's rivals.
  claim differ_where_they_overlap(result, story, marks)

  claim every j in 0..result.size {
    every i in 0..j { result[i].footprint.first <= result[j].footprint.first }
  }

  var separate = one_for_each(story, marks)
  separate.sort_by(proposal => (proposal.span.start, proposal.span.end))
  var joined = join(story, marks, separate)
  joined.sort_by(proposal => proposal.footprint.first)
  joined
}

fn one_for_each(story: Story, marks: [Mark]) -> List<Proposal> {
  proved require are_in(story, marks)
  claim never panics
  claim every each in result {
    each.is_just(marks) and changes_something(story, marks[each.marks[0]])
  }

  claim every index in 0..marks.size {
    if changes_something(story, marks[index]) {
      any each in result { each.marks[0] == index }
    }
  }

  claim every j in 0..result.size {
    every i in 0..j { result[i].marks[0] != result[j].marks[0] }
  }

  var separate = List<Proposal>()
  for index, mark in marks {
    invariant every each in separate {
      each.is_just(marks)
        and changes_something(story, marks[each.marks[0]])
        and each.marks[0] < index
    }

    :suggestion(replacement) = mark.kind else continue
    if changes_nothing(story, mark.span, replacement) { continue }
    separate.push(Proposal {
      span: mark.span,
      replacement,
      marks: [index],
      footprint: Footprint.of(mark.span),
    })
  }

  separate
}

// The proposals come in the order of their spans, so each can only join the latest with its effect.
fn join(story: Story, marks: [Mark], take separate: List<Proposal>) -> List<Proposal> {
  proved require are_in(story, marks)
  proved require every each in separate {
    each.is_just(marks) and changes_something(story, marks[each.marks[0]])
  }

  proved require every j in 0..separate.size {
    every i in 0..j {
      separate[i].marks[0] != separate[j].marks[0]
        and separate[i].span.start <= separate[j].span.start
    }
  }

  claim never panics
  claim every each in result { each.span.end <= story.letter_count() }
  claim are_sound(result, story, marks)
  claim every one in old separate {
    any each in result { each.marks.has(one.marks[0]) }
  }

  claim share_no_mark(result)
  claim every j in 0..result.size {
    every i in 0..j {
      if result[i].wish(story, marks) == result[j].wish(story, marks) {
        result[i].footprint.last < result[j].footprint.first
      }
    }
  }

  var joined = List<Proposal>(), latest = Map<Effect, Size>()

  // This has the effect of each one in `joined`.
  spec var effects = List<Effect>()
  spec all = separate
  for done, proposal in take separate {
    invariant effects.size == joined.size
    invariant are_sound(joined, story, marks)
    invariant every each in joined { each.span.end <= story.letter_count() }
    invariant every one in all[..done] {
      any each in joined { each.marks.has(one.marks[0]) }
    }

    invariant every each in joined {
      every k in done..all.size {
        not each.marks.has(all[k].marks[0]) and each.span.start <= all[k].span.start
      }
    }

    invariant every j in 0..joined.size {
      effects[j].turns(story.standard, joined[j].wish(story, marks))
    }

    invariant every effect, at in latest { at < joined.size and effects[at] == effect }
    invariant every j in 0..joined.size { latest.get(effects[j]) is some(at) and j <= at }
    invariant every j in 0..joined.size {
      effects[j].removed == 0 or joined[j].footprint.last < 2 * joined[j].span.end
    }

    invariant every j in 0..joined.size {
      every i in 0..j {
        if effects[i] == effects[j] { joined[i].footprint.last < 2 * joined[j].span.start }
      }
    }

    effect = effect_of(story, proposal.span, proposal.replacement)
    if latest.get(effect) is some(at) and is_same_place(joined[at].span, proposal.span, effect) {
      joined[at].absorb(story, proposal)
    } else {
      latest[effect] = joined.size
      joined.push(proposal)
      spec effects = effects + [effect]
    }
  }

  joined
}

// Having the same effect isn't enough, since deleting the first "no " of "no no no" and deleting
// the second are two suggestions. But a comma inserted after "casa" is the same as "casa" →
// "casa,".
fn is_same_place(a: Span, b: Span, effect: Effect) -> Bool {
  touch = a.start <= b.end and b.start <= a.end
  a.clashes_with(b) or (touch and effect.removed == 0)
}

fn Proposal.absorb(edit self, story: Story, later: Proposal) {
  require @span.start <= later.span.start
  claim story.rewritten(@span, @replacement) == story.rewritten(old @span, old @replacement)
  claim @span == (old @span).hull(later.span)
    and @footprint == (old @footprint).hull(later.footprint)
  claim @marks == old @marks + later.marks

  widened = @span.hull(later.span)
  @replacement.add(story.passage(Span { start: @span.end, end: widened.end }))
  @span = widened
  @footprint = @footprint.hull(later.footprint)
  @marks.extend(later.marks)
}

fn effect_of(story: Story, span: Span, typed: Str) -> Effect {
  claim result.turns(story.standard, story.reading(span, typed))
  claim if span.is_point() { result.removed == 0 }

  start = story.standard_offset(span.start)
  end = story.standard_offset(span.end)
  before = story.standard.bytes[start..]
  replacement = standard_spelling(typed)
  after = Spliced { head: replacement.bytes, tail: story.standard.bytes[end..] }

  shorter = min(before.size, after.size())
  var prefix = 0
  while prefix < shorter and before[prefix] == after.byte(prefix) { prefix += 1 }

  var suffix = min(after.tail.size, shorter - prefix)
  while prefix + suffix < shorter
      and before[before.size - 1 - suffix] == after.byte(after.size() - 1 - suffix) {
    suffix += 1
  }

  Effect {
    at: start + prefix,
    removed: before.size - prefix - suffix,
    inserted: List.filled_by(after.size() - prefix - suffix, i => after.byte(prefix + i)),
  }
}

// Two runs of bytes that are read as one, which saves copying the rest of the story for each mark.
data Spliced { head: [u8], tail: [u8] }

fn Spliced.size(self) -> Int { @head.size + @tail.size }

fn Spliced.byte(self, at: Int) -> u8 {
  if at < @head.size { @head[at] } else { @tail[at - @head.size] }
}

// The rest is what the claims of `collect` mean.

pub spec fn Proposal.wish(self, story: Story, marks: [Mark]) -> [u8] {
  if @marks.size > 0 and @marks[0] < marks.size {
    wish(story, marks[@marks[0]])
  } else {
    story.standard.bytes
  }
}

// Its marks all ask for the same, and it does just what the first of them asks.
pub spec fn Proposal.speaks_for(self, story: Story, marks: [Mark]) -> Bool {
  @marks.size > 0
    and (every index in @marks {
      index < marks.size and wish(story, marks[index]) == @wish(story, marks)
    })
    and @wish(story, marks) != story.standard
    and carries_out(story, @span, @replacement, marks[@marks[0]])
}

// The proposal takes up all that each of its marks does.
pub spec fn Proposal.stands_for(self, marks: [Mark]) -> Bool {
  every index in @marks {
    index < marks.size
      and @span.holds(marks[index].span)
      and @footprint.first <= Footprint.of(marks[index].span).first
      and Footprint.of(marks[index].span).last <= @footprint.last
  }
}

// And it takes up no more than they do.
pub spec fn Proposal.is_snug(self, marks: [Mark]) -> Bool {
  (every index in @marks { index < marks.size })
    and (any index in @marks { Footprint.of(marks[index].span).first == @footprint.first })
    and (any index in @marks { Footprint.of(marks[index].span).last == @footprint.last })
    and 2 * @span.start <= @footprint.first <= Footprint.of(@span).first
    and Footprint.of(@span).last <= @footprint.last <= 2 * @span.end
    and every letter in @span.start..@span.end {
      any index in @marks { marks[index].span.has_letter(letter) }
    }
}

// Marks that are only neighbors are joined only if they just insert something.
spec fn Proposal.hangs_together(self, story: Story, marks: [Mark]) -> Bool {
  only_inserts(story.standard, @wish(story, marks)) or every gap in @span.start + 1..@span.end {
    any index in @marks {
      index < marks.size and marks[index].span.start < gap < marks[index].span.end
    }
  }
}

spec fn only_inserts(before: [u8], after: [u8]) -> Bool {
  opaque
  before.size <= after.size and any at in 0..before.size + 1 {
    after[..at] == before[..at] and after[after.size - before.size + at..] == before[at..]
  }
}

pub spec fn are_sound(proposals: [Proposal], story: Story, marks: [Mark]) -> Bool {
  every each in proposals {
    each.speaks_for(story, marks)
      and each.stands_for(marks)
      and each.is_snug(marks)
      and each.hangs_together(story, marks)
  }
}

pub spec fn share_no_mark(proposals: [Proposal]) -> Bool {
  every j in 0..proposals.size {
    every i in 0..j {
      every index in proposals[i].marks { not proposals[j].marks.has(index) }
    }
  }
}

pub spec fn leave_none_out(proposals: [Proposal], story: Story, marks: [Mark]) -> Bool {
  every index in 0..marks.size {
    if changes_something(story, marks[index]) {
      any each in proposals { each.marks.has(index) }
    }
  }
}

pub spec fn differ_where_they_overlap(proposals: [Proposal], story: Story, marks: [Mark]) -> Bool {
  every j in 0..proposals.size {
    every i in 0..j {
      if overlap(proposals[i].footprint, proposals[j].footprint) {
        proposals[i].wish(story, marks) != proposals[j].wish(story, marks)
      }
    }
  }
}

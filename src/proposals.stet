// Joins identical suggestions.
part proofs/proposals

import ./conflicts { Footprint }
import ./effects { Effect, effect_of }
import ./marks { Mark, are_in }
import ./span { Span }
import ./story { Story, standard_spelling }
import ./wishes { carries_out, changes_something, wish }

// One way to rewrite a passage, and the indexes of the marks that suggest it.
pub data Proposal { span: Span, replacement: Text, marks: List<Size>, footprint: Footprint }

// A lone CR that's retyped as an LF is a change here, though trimming takes the two to be alike.
pub fn changes_nothing(story: Story, span: Span, replacement: Str) -> Bool {
  claim result == (story.reading(span, replacement) == story.standard)

  story.standard[story.standard_offset(span.start)..story.standard_offset(span.end)]
    == standard_spelling(replacement)
}

// Returns the proposals in the order of their footprints.
pub fn collect(story: Story, marks: [Mark]) -> List<Proposal> {
  proved require are_in(story, marks)
  claim never panics
  claim every each in result { each.span.end <= story.letter_count() }

  // Only identical suggestions are joined, and their proposal does what they ask, where they ask
  // it.
  claim are_sound(result, story, marks)

  // Each suggestion that changes something is in exactly one.
  claim leave_none_out(result, story, marks), share_no_mark(result)

  // No identical suggestions are left apart, wherever their passages are.
  claim all_differ(result, story, marks)

  claim every j in 0..result.size {
    every i in 0..j { result[i].footprint.first <= result[j].footprint.first }
  }

  var separate = one_for_each(story, marks)
  separate.sort_by(proposal => (proposal.span.start, proposal.span.end))
  var joined = join(story, marks, separate)
  joined.sort_by(proposal => proposal.footprint.first)
  joined
}

fn one_for_each(story: Story, marks: [Mark]) -> List<Proposal> {
  proved require are_in(story, marks)
  claim never panics
  claim every each in result {
    each.is_just(marks) and changes_something(story, marks[each.marks[0]])
  }

  claim every index in 0..marks.size {
    if changes_something(story, marks[index]) {
      any each in result { each.marks[0] == index }
    }
  }

  claim every j in 0..result.size {
    every i in 0..j { result[i].marks[0] != result[j].marks[0] }
  }

  var separate = List<Proposal>()
  for index, mark in marks {
    invariant every each in separate {
      each.is_just(marks)
        and changes_something(story, marks[each.marks[0]])
        and each.marks[0] < index
    }

    :suggestion(replacement) = mark.kind else continue
    if changes_nothing(story, mark.span, replacement) { continue }
    separate.push(Proposal {
      span: mark.span,
      replacement,
      marks: [index],
      footprint: Footprint.of(mark.span),
    })
  }

  separate
}

// The proposals come in the order of their spans, and each joins the first that has its effect.
fn join(story: Story, marks: [Mark], take separate: List<Proposal>) -> List<Proposal> {
  proved require are_in(story, marks)
  proved require every each in separate {
    each.is_just(marks) and changes_something(story, marks[each.marks[0]])
  }

  proved require every j in 0..separate.size {
    every i in 0..j {
      separate[i].marks[0] != separate[j].marks[0]
        and separate[i].span.start <= separate[j].span.start
    }
  }

  claim never panics
  claim every each in result { each.span.end <= story.letter_count() }
  claim are_sound(result, story, marks)
  claim every one in old separate {
    any each in result { each.marks.has(one.marks[0]) }
  }

  claim share_no_mark(result), all_differ(result, story, marks)

  var joined = List<Proposal>(), index_of = Map<Effect, Size>()

  // This has the effect of each one in `joined`.
  spec var effects = List<Effect>()
  spec all = separate
  for done, proposal in take separate {
    invariant effects.size == joined.size
    invariant are_sound(joined, story, marks)
    invariant every each in joined { each.span.end <= story.letter_count() }
    invariant every one in all[..done] {
      any each in joined { each.marks.has(one.marks[0]) }
    }

    invariant every each in joined {
      every k in done..all.size {
        not each.marks.has(all[k].marks[0]) and each.span.start <= all[k].span.start
      }
    }

    invariant every j in 0..joined.size {
      effects[j].turns(story.standard, joined[j].wish(story, marks))
    }

    invariant every effect, at in index_of { at < joined.size and effects[at] == effect }
    invariant every j in 0..joined.size { index_of.get(effects[j]) == j }

    effect = effect_of(story, proposal.span, proposal.replacement)
    if index_of.get(effect) is some(at) {
      joined[at].absorb(story, proposal)
    } else {
      index_of[effect] = joined.size
      joined.push(proposal)
      spec effects = effects + [effect]
    }
  }

  joined
}

// The edit is already in the replacement, so the rest of the wider span keeps the author's text.
fn Proposal.absorb(edit self, story: Story, later: Proposal) {
  require @span.start <= later.span.start
  claim story.rewritten(@span, @replacement) == story.rewritten(old @span, old @replacement)
  claim @span == (old @span).hull(later.span)
    and @footprint == (old @footprint).hull(later.footprint)
  claim @marks == old @marks + later.marks

  widened = @span.hull(later.span)
  @replacement.add(story.passage(Span { start: @span.end, end: widened.end }))
  @span = widened
  @footprint = @footprint.hull(later.footprint)
  @marks.extend(later.marks)
}

// The rest is what the claims of `collect` mean.

pub spec fn Proposal.wish(self, story: Story, marks: [Mark]) -> [u8] {
  if @marks.size > 0 and @marks[0] < marks.size {
    wish(story, marks[@marks[0]])
  } else {
    story.standard.bytes
  }
}

// Its marks all ask for the same, and it does just what the first of them asks.
pub spec fn Proposal.speaks_for(self, story: Story, marks: [Mark]) -> Bool {
  @marks.size > 0
    and (every index in @marks {
      index < marks.size and wish(story, marks[index]) == @wish(story, marks)
    })
    and @wish(story, marks) != story.standard
    and carries_out(story, @span, @replacement, marks[@marks[0]])
}

// The proposal takes up all that each of its marks does.
pub spec fn Proposal.stands_for(self, marks: [Mark]) -> Bool {
  every index in @marks {
    index < marks.size
      and @span.holds(marks[index].span)
      and @footprint.first <= Footprint.of(marks[index].span).first
      and Footprint.of(marks[index].span).last <= @footprint.last
  }
}

// And it runs from the first of them to the last, and no further.
pub spec fn Proposal.is_snug(self, marks: [Mark]) -> Bool {
  (every index in @marks { index < marks.size })
    and (any index in @marks { Footprint.of(marks[index].span).first == @footprint.first })
    and (any index in @marks { Footprint.of(marks[index].span).last == @footprint.last })
    and 2 * @span.start <= @footprint.first <= Footprint.of(@span).first
    and Footprint.of(@span).last <= @footprint.last <= 2 * @span.end
}

pub spec fn are_sound(proposals: [Proposal], story: Story, marks: [Mark]) -> Bool {
  every each in proposals {
    each.speaks_for(story, marks) and each.stands_for(marks) and each.is_snug(marks)
  }
}

pub spec fn share_no_mark(proposals: [Proposal]) -> Bool {
  every j in 0..proposals.size {
    every i in 0..j {
      every index in proposals[i].marks { not proposals[j].marks.has(index) }
    }
  }
}

pub spec fn leave_none_out(proposals: [Proposal], story: Story, marks: [Mark]) -> Bool {
  every index in 0..marks.size {
    if changes_something(story, marks[index]) {
      any each in proposals { each.marks.has(index) }
    }
  }
}

pub spec fn all_differ(proposals: [Proposal], story: Story, marks: [Mark]) -> Bool {
  every j in 0..proposals.size {
    every i in 0..j {
      proposals[i].wish(story, marks) != proposals[j].wish(story, marks)
    }
  }
}

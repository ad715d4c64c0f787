part of merge

spec fn is_settled(entry: Entry, index: Size, proposal: Proposal, conflict: Int?) -> Bool {
  (entry.same_as else index) == proposal.marks.min()
    and entry.same_as != index
    and if conflict is some(number) {
      entry.fate == :conflict(number) and entry.span == entry.mark.span
    } else {
      entry.fate is :change and entry.span == proposal.span
    }
}

// The first `done` proposals are settled, and all other marks are as they began.
spec fn are_settled(
  entries: [Entry],
  marks: [Mark],
  proposed: [Proposal],
  numbers: [Int?],
  done: Int,
) -> Bool {
  entries.size == marks.size
    and numbers.size == proposed.size
    and done <= proposed.size
    and every i in 0..marks.size {
      entries[i].mark == marks[i]
        and (every p in 0..done {
          if proposed[p].marks.has(i) { is_settled(entries[i], i, proposed[p], numbers[p]) }
        })
        and ((any p in 0..done { proposed[p].marks.has(i) })
          or (entries[i].same_as is none
            and entries[i].span == marks[i].span
            and entries[i].fate == fate_unless_proposed(marks[i])))
    }
}

// All that `collect`, `find` and `settle` have shown.
spec fn come_from(
  story: Story,
  entries: [Entry],
  marks: [Mark],
  proposed: [Proposal],
  numbers: [Int?],
) -> Bool {
  proposals.are_sound(proposed, story, marks)
    and proposals.leave_none_out(proposed, story, marks)
    and proposals.share_no_mark(proposed)
    and proposals.all_differ(proposed, story, marks)
    and are_settled(entries, marks, proposed, numbers, proposed.size)
    and every p in 0..proposed.size {
      (every q in 0..proposed.size {
        if p != q and conflicts.overlap(proposed[p].footprint, proposed[q].footprint) {
          numbers[p] is not none and numbers[p] == numbers[q]
        }
      })
        and (numbers[p] is none or any q in 0..proposed.size {
          p != q and conflicts.overlap(proposed[p].footprint, proposed[q].footprint)
        })
    }
}

proof fn settling_is_fair(
  story: Story,
  entries: [Entry],
  marks: [Mark],
  proposed: [Proposal],
  numbers: [Int?],
) {
  require come_from(story, entries, marks, proposed, numbers)
  claim fairness.are_fair(story, entries)

  prove are_entries_for(entries, marks)
  prove every proposal in proposed { is_group(entries, proposal) }
  prove fairness.has_no_favorite(story, entries)
  prove every p, a in proposed {
    every q, b in proposed {
      if p != q and a.footprint.first <= b.footprint.first <= a.footprint.last {
        every i in 0..entries.size {
          if a.marks.has(i) or b.marks.has(i) { fairness.has_rival(story, entries, i) }
        }
      }
    }
  } by {
    overlapping_proposals_are_rivals(story, entries, marks, a, b)
  }

  prove fairness.demotes_all_rivals(story, entries)
  prove fairness.joins_the_identical(story, entries)
}

// The proposal's marks are joined with each other, and with no more.
spec fn is_group(entries: [Entry], proposal: Proposal) -> Bool {
  every i in proposal.marks {
    every j in 0..entries.size { fairness.are_joined(entries, i, j) == proposal.marks.has(j) }
  }
}

// The first mark of the later one is in the way of the earlier one's first and last.
proof fn overlapping_proposals_are_rivals(
  story: Story,
  entries: [Entry],
  marks: [Mark],
  earlier: Proposal,
  later: Proposal,
) {
  require are_entries_for(entries, marks)
  require earlier.speaks_for(story, marks), earlier.is_snug(marks), is_group(entries, earlier)
  require later.speaks_for(story, marks), later.is_snug(marks), is_group(entries, later)
  require earlier.wish(story, marks) != later.wish(story, marks)
  require earlier.footprint.first <= later.footprint.first <= earlier.footprint.last
  claim every i in 0..entries.size {
    if earlier.marks.has(i) or later.marks.has(i) { fairness.has_rival(story, entries, i) }
  }

  if later.marks.first_where(i => Footprint.of(marks[i].span).first == later.footprint.first)
        is some(a)
      and earlier.marks.first_where(
        i => Footprint.of(marks[i].span).first == earlier.footprint.first
      ) is some(b)
      and earlier.marks.first_where(i => Footprint.of(marks[i].span).last == earlier.footprint.last)
        is some(c) {
    prove fairness.contests(story, entries, a, b, c)
      or fairness.contests(story, entries, a, b, b)
      or fairness.contests(story, entries, a, c, c)
  }
}

proof fn snug_has_marked_ends(entries: [Entry], marks: [Mark], proposal: Proposal) {
  require are_entries_for(entries, marks), proposal.is_snug(marks), is_group(entries, proposal)
  claim every i in proposal.marks { has_marked_ends(entries, i, proposal.span) }
}

// The changes are those of the first `done` proposals that are in no conflict.
spec fn are_standing(
  changes: Map<Span, Text>,
  proposed: [Proposal],
  numbers: [Int?],
  done: Int,
) -> Bool {
  done <= proposed.size
    and numbers.size == proposed.size
    and (every p in 0..done {
      if numbers[p] is none { changes.has(proposed[p].span) }
    })
    and every span, text in changes {
      any p in 0..done {
        numbers[p] is none and proposed[p].span == span and proposed[p].replacement == text
      }
    }
}

proof fn changes_are_those_that_stand(
  story: Story,
  entries: [Entry],
  marks: [Mark],
  proposed: [Proposal],
  numbers: [Int?],
  changes: Map<Span, Text>,
) {
  require come_from(story, entries, marks, proposed, numbers)
  require are_standing(changes, proposed, numbers, proposed.size)
  claim are_changes_for(changes, story, entries)

  prove are_entries_for(entries, marks)
  prove every proposal in proposed { is_group(entries, proposal) }
  prove every proposal in proposed {
    every i in proposal.marks { has_marked_ends(entries, i, proposal.span) }
  } by {
    snug_has_marked_ends(entries, marks, proposal)
  }
}

proof fn widening_keeps_fates(
  story: Story,
  before: [Entry],
  after: [Entry],
  changes: Map<Span, Text>,
) {
  require after.size == before.size,
    every i, entry in before {
      after[i].mark == entry.mark
        and after[i].fate == entry.fate
        and after[i].same_as == entry.same_as
        and (if entry.fate is :change { after[i].span == entry.span })
    }

  require fairness.are_fair(story, before), are_changes_for(changes, story, before)
  claim fairness.are_fair(story, after), are_changes_for(changes, story, after)

  prove every i in 0..after.size {
    if fairness.has_rival(story, before, i) { fairness.has_rival(story, after, i) }
  }

  prove every i in 0..after.size {
    if has_marked_ends(before, i, before[i].span) { has_marked_ends(after, i, before[i].span) }
  }
}

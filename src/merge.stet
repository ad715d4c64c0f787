// Decides what becomes of each mark, and where it goes in the one copy.
part proofs/merge

import ./conflicts { Footprint }
import ./fairness
import ./layout { Piece }
import ./marks { Mark, are_in }
import ./proposals { Proposal }
import ./span { Span }
import ./story { Story }
import ./wishes { carries_out, wish }

pub type Fate =
  | comment
  | change
  | conflict(number: Int)  // It's demoted to a comment.
  | changes_nothing        // It's demoted too.

pub data Entry {
  mark: Mark,
  fate: Fate,
  span: Span,  // This holds the mark's own span, and is wider if it had to take in a change.
  same_as: Size? = none,  // This is the index of the first entry that suggests the same.
}

// A piece's anchors are indexes of entries. Each span in `changes` is one whole piece.
pub data Merged { entries: List<Entry>, pieces: List<Piece>, changes: Map<Span, Text> }

// Returns the name by which the manuscript and the report know an entry, as in "#3 Ana".
pub fn Merged.label(self, index: Size) -> Text { "#{index + 1} {@entries[index].mark.writer}" }

// All that the writers look up is there.
pub spec fn Merged.fits(self, story: Story) -> Bool {
  (every piece in @pieces {
    piece.span.end <= story.letter_count()
      and every index in piece.anchors { index < @entries.size }
  })
    and every entry in @entries {
      entry.mark.is_in(story)
        and entry.span.end <= story.letter_count()
        and (entry.fate is :comment) == (entry.mark.kind is not :suggestion(_))
        and (if entry.same_as is some(first) { first < @entries.size })
    }
}

pub fn merge(story: Story, unsorted: [Mark]) -> Merged {
  proved require are_in(story, unsorted)

  // Any marks can be merged, and the writers can use the result.
  claim never panics
  claim result.fits(story)

  // Each mark has one entry, as it was written, whose span holds all that the reader marked.
  claim is_permutation(result.entries.map(entry => entry.mark), unsorted)
  claim every entry in result.entries { entry.span.holds(entry.mark.span) }

  // Rivals all become comments, and a suggestion that has no rival stands.
  claim fairness.are_fair(story, result.entries)

  // Two suggestions that clash only both stand if they're one and the same change.
  claim changes_are_apart(result.entries)

  // However many readers ask for an edit, and whatever they selected, at most one change makes it.
  claim make_no_edit_twice(story, result.entries)

  // The changes are just the suggestions that stand, as their readers asked, each on one piece.
  claim are_changes_for(result.changes, story, result.entries)
  claim every span, _ in result.changes { result.pieces.map(piece => piece.span).has(span) }

  // Any other mark is widened only to take in a change that it starts or ends inside.
  claim every entry in result.entries {
    entry.fate is :change or is_widened(entry.span, entry.mark.span, result.changes.keys())
  }

  // The pieces are the whole story, once, and each entry is on just those that make up its span.
  claim layout.tiles(result.pieces.map(piece => piece.span), story.letter_count())
  claim layout.are_separate(result.pieces.map(piece => piece.span))
  claim layout.keep_plain_text_whole(result.pieces)
  claim layout.respect(
    result.pieces.map(piece => piece.span),
    result.entries.map(entry => entry.span),
  )
  claim every piece in result.pieces {
    every i in 0..result.entries.size {
      piece.anchors.has(i) == result.entries[i].span.covers(piece.span)
    }
  }

  // So, whatever `covers` says, each is on all that its reader marked, and has a piece for its
  // thread.
  claim every i, entry in result.entries { layout.is_shown(result.pieces, i, entry.span) }

  marks = unsorted.sorted_by(mark => (mark.span.start, mark.span.end, mark.writer[..]))
  (settled, changes) = settle_all(story, marks)
  changed = changes.keys()
  entries = settled.map(entry => Entry { ..entry, span: widen(entry.span, changed) })
  prove entries.map(entry => entry.mark) == marks
  prove every entry in entries { entry.span.end <= story.letter_count() }
  proof widening_keeps_fates(story, settled, entries, changes)
  pieces = layout.divide(story.letter_count(), entries.map(entry => entry.span))
  prove every span, _ in changes { pieces.map(piece => piece.span).has(span) } by {
    layout.is_left_whole(
      pieces.map(piece => piece.span),
      story.letter_count(),
      entries.map(entry => entry.span),
      span,
    )
  }

  Merged { entries, pieces, changes }
}

// A change's text is byte for byte what one of its readers asked for, and all of them are joined,
// so it grants the wish of each. It runs from their first start to their last end.
spec fn are_changes_for(changes: Map<Span, Text>, story: Story, entries: [Entry]) -> Bool {
  opaque
  (every span, text in changes {
    any entry in entries {
      entry.fate is :change and entry.span == span and carries_out(story, span, text, entry.mark)
    }
  })
    and every i, entry in entries {
      if entry.fate is :change {
        changes.has(entry.span)
          and (every j, other in entries {
            fairness.are_joined(entries, i, j)
              == (other.fate is :change and other.span == entry.span)
          })
          and has_marked_ends(entries, i, entry.span)
      }
    }
}

// The span starts where one of the marks that are joined with the entry does, and ends likewise.
spec fn has_marked_ends(entries: [Entry], i: Size, span: Span) -> Bool {
  opaque
  (any j, other in entries {
    fairness.are_joined(entries, i, j) and other.mark.span.start == span.start
  })
    and any j, other in entries {
      fairness.are_joined(entries, i, j) and other.mark.span.end == span.end
    }
}

spec fn is_widened(span: Span, marked: Span, changes: [Span]) -> Bool {
  (span.start == marked.start or any change in changes {
    change.surrounds(marked.start) and span.start == change.start
  })
    and (span.end == marked.end
      or any change in changes { change.surrounds(marked.end) and span.end == change.end })
    and every change in changes {
      not change.surrounds(span.start) and not change.surrounds(span.end)
    }
}

spec fn changes_are_apart(entries: [Entry]) -> Bool {
  every a in entries {
    every b in entries {
      if a.fate is :change and b.fate is :change and a.mark.span.clashes_with(b.mark.span) {
        a.span == b.span
      }
    }
  }
}

spec fn make_no_edit_twice(story: Story, entries: [Entry]) -> Bool {
  every a in entries {
    every b in entries {
      if a.fate is :change and b.fate is :change and wish(story, a.mark) == wish(story, b.mark) {
        a.span == b.span
      }
    }
  }
}

spec fn are_entries_for(entries: [Entry], marks: [Mark]) -> Bool {
  entries.size == marks.size and every i in 0..marks.size {
    entries[i].mark == marks[i] and entries[i].span.holds(marks[i].span)
  }
}

// Gives each mark its fate, and returns the changes that stand, in order.
fn settle_all(story: Story, marks: [Mark]) -> (List<Entry>, Map<Span, Text>) {
  proved require are_in(story, marks)
  claim never panics
  claim every span, _ in result.1 { span.end <= story.letter_count() }
  claim every entry in result.0 { (entry.same_as else 0) < marks.size }
  claim are_entries_for(result.0, marks),
    changes_are_apart(result.0),
    fairness.are_fair(story, result.0)
  claim are_changes_for(result.1, story, result.0), layout.are_separate(result.1.keys())
  claim every entry in result.0 {
    if entry.fate is :change { result.1.has(entry.span) } else { entry.span == entry.mark.span }
  }

  var entries = marks.map(mark => Entry { mark, fate: fate_unless_proposed(mark), span: mark.span })
  proposed = proposals.collect(story, marks)
  conflict_numbers = conflicts.find(proposed.map(proposal => proposal.footprint))
  var changes = Map<Span, Text>()
  for index, proposal in proposed {
    invariant are_settled(entries, marks, proposed, conflict_numbers, index)
    invariant are_standing(changes, proposed, conflict_numbers, index)
    invariant layout.are_separate(changes.keys())

    settle(edit entries, proposal, conflict_numbers[index])
    if conflict_numbers[index] is none { changes[proposal.span] = proposal.replacement }
  }

  proof settling_is_fair(story, entries, marks, proposed, conflict_numbers)
  proof changes_are_those_that_stand(story, entries, marks, proposed, conflict_numbers, changes)
  (entries, changes)
}

fn fate_unless_proposed(mark: Mark) -> Fate {
  match mark.kind {
    :comment | :general_comment => :comment
    :suggestion(_) => :changes_nothing
  }
}

fn settle(edit entries: List<Entry>, proposal: Proposal, conflict: Int?) {
  proved require every i in proposal.marks {
    i < entries.size and entries[i].same_as is none and entries[i].span == entries[i].mark.span
  }

  proved require not proposal.marks.is_empty()
  claim never panics
  claim entries.size == (old entries).size
  claim every i in 0..entries.size {
    if proposal.marks.has(i) {
      entries[i].mark == (old entries)[i].mark and is_settled(entries[i], i, proposal, conflict)
    } else {
      entries[i] == (old entries)[i]
    }
  }

  first = proposal.marks.min() else panic("a proposal comes from a mark")
  for index in proposal.marks {
    edit entry = entries[index]
    if index != first { entry.same_as = first }
    if conflict is some(number) {
      entry.fate = :conflict(number)
    } else {
      entry.fate = :change
      entry.span = proposal.span
    }
  }
}

// Half a change can't be accepted, so an anchor that starts or ends inside one takes in all of it.
fn widen(anchor: Span, changes: [Span]) -> Span {
  claim if layout.are_separate(changes) { is_widened(result, anchor, changes) }

  Span {
    start: change_around(anchor.start, changes)?.start else anchor.start,
    end: change_around(anchor.end, changes)?.end else anchor.end,
  }
}

fn change_around(at: Size, changes: [Span]) -> Span? {
  change = try changes.get(changes.partition_point(each => each.end <= at))
  if change.start < at { change } else { none }
}

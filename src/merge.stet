// Decides what becomes of each mark, and where it goes in the one copy.
import ./conflicts
import ./layout { Piece }
import ./marks { Mark }
import ./proposals { Proposal }
import ./span { Span }
import ./story { Story }

pub type Fate =
  | comment
  | change
  | conflict(number: Int)  // It's demoted to a comment.
  | changes_nothing        // It's demoted too.

pub data Entry {
  mark: Mark,
  fate: Fate,
  span: Span,  // This holds the mark's own span, and is wider if it had to take in a change.
  same_as: Size? = none,  // This is the index of the first entry that suggests the same.
}

// A piece's anchors are indexes of entries. Each span in `changes` is one whole piece.
pub data Merged { entries: List<Entry>, pieces: List<Piece>, changes: Map<Span, Text> }

// Returns the name by which the manuscript and the report know an entry, as in "#3 Ana".
pub fn Merged.label(self, index: Size) -> Text { "#{index + 1} {@entries[index].mark.writer}" }

spec fn has_no_favorite(entries: [Entry]) -> Bool {
  every a in entries {
    every b in entries {
      if a.fate is :change and b.fate is :change and a.mark.span.clashes_with(b.mark.span) {
        a.span == b.span
      }
    }
  }
}

pub fn merge(story: Story, unsorted: [Mark]) -> Merged {
  // Each mark has one entry, as it was written, whose span holds all that the reader marked.
  claim is_permutation(result.entries.map(entry => entry.mark), unsorted)
  claim every entry in result.entries { entry.span.holds(entry.mark.span) }

  // Two suggestions that clash only both stand if they're one and the same change.
  claim has_no_favorite(result.entries)

  // The pieces are the whole story, once, and each entry is on just those that make up its span.
  claim layout.tiles(result.pieces.map(piece => piece.span), story.letter_count())
  claim layout.are_separate(result.pieces.map(piece => piece.span))
  claim layout.respect(
    result.pieces.map(piece => piece.span),
    result.entries.map(entry => entry.span),
  )
  claim every piece in result.pieces {
    every i in 0..result.entries.size {
      piece.anchors.has(i) == result.entries[i].span.covers(piece.span)
    }
  }

  marks = unsorted.sorted_by(mark => (mark.span.start, mark.span.end, mark.writer[..]))
  (settled, changes) = settle_all(story, marks)
  changed = changes.keys()
  entries = settled.map(entry => Entry { ..entry, span: widen(entry.span, changed) })
  prove entries.map(entry => entry.mark) == marks
  pieces = layout.divide(story.letter_count(), entries.map(entry => entry.span))
  Merged { entries, pieces, changes }
}

spec fn are_entries_for(entries: [Entry], marks: [Mark]) -> Bool {
  entries.size == marks.size and every i in 0..marks.size {
    entries[i].mark == marks[i] and entries[i].span.holds(marks[i].span)
  }
}

// Gives each mark its fate, and returns the changes that stand, in order.
fn settle_all(story: Story, marks: [Mark]) -> (List<Entry>, Map<Span, Text>) {
  claim are_entries_for(result.0, marks), has_no_favorite(result.0)

  var entries = marks.map(mark => Entry { mark, fate: fate_unless_proposed(mark), span: mark.span })
  proposed = proposals.collect(story, marks)
  conflict_numbers = conflicts.find(proposed.map(proposal => proposal.footprint))
  var changes = Map<Span, Text>()
  for index, proposal in proposed {
    invariant every i in 0..entries.size {
      if entries[i].fate is :change {
        any p in 0..index {
          conflict_numbers[p] is none
            and proposed[p].marks.has(i)
            and entries[i].span == proposed[p].span
        }
      }
    }

    settle(edit entries, proposal, conflict_numbers[index])
    if conflict_numbers[index] is none { changes[proposal.span] = proposal.replacement }
  }

  (entries, changes)
}

fn fate_unless_proposed(mark: Mark) -> Fate {
  match mark.kind {
    :comment | :general_comment => :comment
    :suggestion(_) => :changes_nothing
  }
}

fn settle(edit entries: List<Entry>, proposal: Proposal, conflict: Int?) {
  claim entries.size == (old entries).size
  claim every i in 0..entries.size {
    entries[i].mark == (old entries)[i].mark
      and if proposal.marks.has(i) and conflict is none {
        entries[i].span == proposal.span
      } else {
        entries[i].span == (old entries)[i].span
          and (if entries[i].fate is :change { (old entries)[i].fate is :change })
      }
  }

  first = proposal.marks.min() else panic("a proposal comes from a mark")
  for index in proposal.marks {
    edit entry = entries[index]
    if index != first { entry.same_as = first }
    if conflict is some(number) {
      entry.fate = :conflict(number)
    } else {
      entry.fate = :change
      entry.span = proposal.span
    }
  }
}

// Half a change can't be accepted, so an anchor that starts or ends inside one takes in all of it.
// The changes are in order, and don't overlap.
fn widen(anchor: Span, changes: [Span]) -> Span {
  Span {
    start: change_around(anchor.start, changes)?.start else anchor.start,
    end: change_around(anchor.end, changes)?.end else anchor.end,
  }
}

fn change_around(at: Size, changes: [Span]) -> Span? {
  change = try changes.get(changes.partition_point(each => each.end <= at))
  if change.start < at { change } else { none }
}

// Decides what becomes of each mark, and where it goes in the one copy.
import ./conflicts
import ./layout { Piece }
import ./marks { Mark }
import ./proposals { Proposal }
import ./span { Span }
import ./story { Story }

pub type Fate =
  | comment
  | change
  | conflict(number: Int)  // It's demoted to a comment.
  | changes_nothing        // It's demoted too.

pub data Entry {
  mark: Mark,
  fate: Fate,
  span: Span,  // This holds the mark's own span, and is wider if it had to take in a change.
  same_as: Size? = none,  // This is the index of the first entry that suggests the same.
}

// A piece's anchors are indexes of entries. Each span in `changes` is one whole piece.
pub data Merged { entries: List<Entry>, pieces: List<Piece>, changes: Map<Span, Text> }

// Returns the name by which the manuscript and the report know an entry, as in "#3 Ana".
pub fn Merged.label(self, index: Size) -> Text { "#{index + 1} {@entries[index].mark.writer}" }

pub fn merge(story: Story, unsorted: [Mark]) -> Merged {
  marks = unsorted.sorted_by(mark => (mark.span.start, mark.span.end, mark.writer[..]))
  var entries = marks.map(mark => Entry { mark, fate: fate_unless_proposed(mark), span: mark.span })

  proposed = proposals.collect(story, marks)
  conflict_numbers = conflicts.find(proposed.map(proposal => proposal.footprint))
  var changes = Map<Span, Text>()
  for index, proposal in proposed {
    settle(edit entries, proposal, conflict_numbers[index])
    if conflict_numbers[index] is none { changes[proposal.span] = proposal.replacement }
  }

  changed = changes.keys()
  for edit entry in entries { entry.span = widen(entry.span, changed) }

  pieces = layout.divide(story.letter_count(), entries.map(entry => entry.span))
  Merged { entries, pieces, changes }
}

fn fate_unless_proposed(mark: Mark) -> Fate {
  match mark.kind {
    :comment | :general_comment => :comment
    :suggestion(_) => :changes_nothing
  }
}

fn settle(edit entries: List<Entry>, proposal: Proposal, conflict: Int?) {
  first = proposal.marks.min() else panic("a proposal comes from a mark")
  for index in proposal.marks {
    edit entry = entries[index]
    if index != first { entry.same_as = first }
    if conflict is some(number) {
      entry.fate = :conflict(number)
    } else {
      entry.fate = :change
      entry.span = proposal.span
    }
  }
}

// Half a change can't be accepted, so an anchor that starts or ends inside one takes in all of it.
// The changes are in order, and don't overlap.
fn widen(anchor: Span, changes: [Span]) -> Span {
  Span {
    start: change_around(anchor.start, changes)?.start else anchor.start,
    end: change_around(anchor.end, changes)?.end else anchor.end,
  }
}

fn change_around(at: Size, changes: [Span]) -> Span? {
  change = try changes.get(changes.partition_point(each => each.end <= at))
  if change.start < at { change } else { none }
}

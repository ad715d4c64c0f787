// Rule 5, for the claims of `merge`. It's stated of the marks as their readers wrote them, and not
// of the proposals that the code makes of them.
import ./marks { Mark }
import ./merge { Entry }
import ./story { Story }
import ./wishes { changes_something, wish }

pub spec fn are_fair(story: Story, entries: [Entry]) -> Bool {
  opaque
  fates_fit_marks(story, entries)
    and has_no_favorite(story, entries)
    and demotes_all_rivals(story, entries)
    and demotes_only_rivals(story, entries)
    and joins_the_identical(story, entries)
}

// So a suggestion that changes something either stands or is in a conflict.
pub spec fn fates_fit_marks(story: Story, entries: [Entry]) -> Bool {
  every entry in entries {
    (entry.fate is :comment) == (entry.mark.kind is not :suggestion(_))
      and (entry.fate is :change | :conflict(_)) == changes_something(story, entry.mark)
  }
}

spec fn disagree(story: Story, a: Mark, b: Mark) -> Bool {
  changes_something(story, a) and changes_something(story, b) and wish(story, a) != wish(story, b)
}

// Two suggestions that want different things of the same text are both in the same conflict.
pub spec fn has_no_favorite(story: Story, entries: [Entry]) -> Bool {
  every a in entries {
    every b in entries {
      if disagree(story, a.mark, b.mark) and a.mark.span.clashes_with(b.mark.span) {
        a.fate is :conflict(_) and a.fate == b.fate
      }
    }
  }
}

// Each entry is joined with itself.
pub spec fn are_joined(entries: [Entry], i: Size, j: Size) -> Bool {
  i < entries.size
    and j < entries.size
    and (entries[i].same_as else i) == (entries[j].same_as else j)
}

// Entry `a` wants something else of the text that one change would take up to cover `b` and `c`.
// Usually those two are the same entry.
pub spec fn contests(story: Story, entries: [Entry], a: Size, b: Size, c: Size) -> Bool {
  a < entries.size
    and are_joined(entries, b, c)
    and disagree(story, entries[a].mark, entries[b].mark)
    and entries[a].mark.span.clashes_with(entries[b].mark.span.hull(entries[c].mark.span))
}

// So a different suggestion between two identical ones is in one conflict with them.
pub spec fn demotes_all_rivals(story: Story, entries: [Entry]) -> Bool {
  every a in 0..entries.size {
    every b in 0..entries.size {
      every c in 0..entries.size {
        if contests(story, entries, a, b, c) {
          entries[a].fate is :conflict(_) and entries[a].fate == entries[b].fate
        }
      }
    }
  }
}

// The entry, or one that's joined with it, is on either side of a contest.
pub spec fn has_rival(story: Story, entries: [Entry], i: Size) -> Bool {
  opaque
  any a in 0..entries.size {
    any b in 0..entries.size {
      any c in 0..entries.size {
        contests(story, entries, a, b, c)
          and (are_joined(entries, i, a) or are_joined(entries, i, b))
      }
    }
  }
}

pub spec fn demotes_only_rivals(story: Story, entries: [Entry]) -> Bool {
  every i, entry in entries {
    if entry.fate is :conflict(_) { has_rival(story, entries, i) }
  }
}

// Suggestions are joined just when they want the same change, and then they share one fate.
pub spec fn joins_the_identical(story: Story, entries: [Entry]) -> Bool {
  every i, a in entries {
    every j, b in entries {
      agree = changes_something(story, a.mark) and wish(story, a.mark) == wish(story, b.mark)
      are_joined(entries, i, j) == (i == j or agree) and (if agree { a.fate == b.fate })
    }
  }
}

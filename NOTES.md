# Notes

## Rules that must always hold
1. Rejecting all suggestions gives back my story, character for character.
2. No stretch of the story has more than one highlight or suggestion.
3. My comment is there, under my name and with its replies, on all of the passage that I marked.
4. No highlight or suggestion splits a letter from its accent.
5. If suggestions conflict, all of them become comments, and none is favored. If nobody's
   conflicts with mine, it stays a suggestion.
6. The report tells me of every anchor that was widened, divided, demoted or trimmed.
7. The story is never overwritten. Nor is a reader's file that I named, or one that I left out whose
   marks could have been merged.
8. However many readers ask for the same edit, and whatever each of them selected, the copy makes
   that edit once at most.
9. Accepting my suggestion alone leaves the story reading just as I asked, even if it was trimmed or
   joined. A joined change has the line breaks at the very end that its lowest-numbered mark asked for.
10. Nothing that I marked or wrote in my copy is lost or misplaced: each mark is read at the very
    place where I made it, with my words and its replies, or my file is refused.
11. The same marks give the same merged copy, whether they come in a marked copy or in JSON.
12. Suggestions join and conflict just as they would if their readers had selected only what's left.
13. When my change is accepted alone, two line breaks never become one because my file and the story
    spell them differently.

## Other rules
These are the ones that neither SPEC.md nor README.md gives.

### Letters and passages
- A letter is a Unicode grapheme. A suggestion that would put a loose accent on a letter takes in both.
- A quote matches however its accents and line ends are encoded. It only matches part of a letter if
  it matches whole letters nowhere, and that part has to be encoded as in the story. It's then
  reported as widened. The rest of the letter stays, so "cafe" → "bar" can turn "café" into "baŕ".
- Offsets don't count a byte-order mark, which the copy keeps.
- An unknown JSON field is an error, so that nothing is dropped unseen. So are replies that are
  nested deeper than the JSON reader allows, which is some 250 levels.

### Marked copies
- A row is a run of tags with nothing between them. A space or a line break ends it, even below the
  story. An empty comment isn't there, but one that holds only a space is.
- A comment that follows a reply in its row is a new mark, even if the mark before it has no comment.
- The last line of text, below which a comment is on the whole story, is the last that isn't blank.
- A reply answers the latest reply with one arrow fewer even if a shallower one came in between. Only
  the arrows that begin the comment, with nothing between them, count. There's no limit on their number.
- Spaces and tabs are dropped around a reply's name and after its colon. There and before its first
  arrow, a no-break space counts as a space. A comment with a line break before its arrow isn't a reply.
- All else that a reader wrote is kept as typed, with its own accents and line ends. That includes any
  arrow after a substitution's first.
- If a tag cuts through a letter, the rest of that letter is spelled as in the story. Where the
  story's spelling can't be cut there, as with a one-character "é" or a lone LF, it's spelled as in
  the copy.
- The fault that's named in a copy is its first broken tag, or else its first bad reply or comment
  that looks already merged, or else its first difference. A copy that isn't UTF-8 can't be read.
- A copy with no tags adds nothing, and that goes for the story itself, if it's named as a copy.

### Line breaks
- Where a typed line break would fuse with the story's, and the story's spelling would then fuse at the
  suggestion's other end, its line breaks are spelled CR LF (rule 13). Half of a CR LF that a
  suggestion leaves behind counts as typed.
- A deletion that would bring a CR and an LF of the story together keeps both line breaks (rule 13).
  It's widened to take in the CR, which becomes a CR LF.
- Line breaks aren't respelled after trimming. It keeps a line break instead, if dropping it would put
  a CR right before an LF (rule 9).

### Trimming
- A suggestion is widened to whole letters before it's trimmed, and the report lists both.
- In trimming, it doesn't count how accents and line ends (LF, CR LF or CR) are encoded, so a
  suggestion that alters only those isn't trimmed. The shared end is taken from what the start leaves.
- A word is a run of anything but gaps, even a no-break space, and ends where the passage or the
  replacement does. A space that carries an accent is kept together with it (rule 4).
- A trimmed suggestion's comment becomes a mark of its own even if it's only a space. That mark is on
  the whole letters that were selected, without a loose accent that the suggestion had to take in.

### Joining and conflicts
- Spaces count in joining, even on a last line that holds nothing else. The line breaks at the very
  end, which don't count, may be LF, CR LF or CR.
- Suggestions conflict if they share a letter, if one inserts inside another, or if both insert at
  one point. That goes for two by the same reader too, and votes don't settle it. Neighbors that want
  different things both stand, even if both add text at one spot, as in "casa,;".
- A demoted suggestion stays on its own passage. One that changes nothing conflicts with no other, and
  is widened as a comment is.
- A change is never divided for a comment's sake. A comment that starts or ends inside a change is
  widened to take in all of it, and is attached to it there.
- Comments are never joined, even if they're identical.

### The copy and the report
- The words that the program adds are in English.
- Marks are numbered by where they start and end, then by writer, and then by file name and their
  order in the file, so the order of the command line doesn't matter. A comment on the whole story
  goes at its end.
- Text that looks like CriticMarkup, such as `{++` or `~>`, is written in parts, so that it's still
  exact. In unmarked text an empty comment separates them. In a comment, a backslash breaks the sign.
- A highlight or a change may run across paragraphs, and a comment keeps its line breaks.
- The report gives places as line:column, in letters, shows a line break as ¶, and shortens a passage
  or a replacement of over 60 letters.
- The report heads a trimmed suggestion with the passage that it had, and then gives what's left.
- A mark's origin counts a copy's marks from the start of its file. Replies aren't counted.

### Files
- A reader's file is named twice if any two paths or links lead to it. Separate files with the same
  contents are both read.
- Each output file is replaced whole or not at all, and the report is saved before the copy.
- An output that's a symbolic link is refused if its file would be accepted with a mark as either
  kind, whatever their names. A file that the user may not read, or that isn't UTF-8, has no marks.
- An output is refused if the shell has sent it to an input, or to the file that the other output
  replaces. Both may be printed to one place. `> story` empties the story before the program starts,
  and `2>> story` adds the complaint to it, which the program doesn't prevent.

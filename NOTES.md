# Notes

## Open questions
- **Is a fix the same edit when its mark also changes something else?** In "Salió de de la casa",
  «Salió de » → «Salí » and deleting the second "de " leave different stories, so they're taken as
  neighbors that want different things. Both stand, and accepting both gives "Salí la casa".

## Rules that must always hold
1. Rejecting all suggestions gives back my story, character for character.
2. No stretch of the story has more than one highlight or suggestion.
3. My comment is there, under my name and with its replies, on all of the passage that I marked.
4. No highlight or suggestion splits a letter from its accent.
5. If suggestions conflict, all of them become comments, and none is favored. If nobody's
   conflicts with mine, it stays a suggestion.
6. The report tells me of every anchor that was widened, divided or demoted.
7. The story and the readers' files are never overwritten.
8. However many readers ask for the same edit, and whatever each of them selected, the copy makes
   that edit once at most.
9. Accepting a joined change alone leaves the story reading just as each of its readers asked.

## Other rules
- The words that the program adds are in English.
- A letter is a Unicode grapheme. A suggestion that's widened to whole letters still makes just the
  change that was asked for, and one that would put a loose accent on a letter takes in both.
- A quote matches however its accents and line ends are encoded. It only matches part of a letter if
  it matches whole letters nowhere, and that part has to be encoded as in the story. It's then
  reported as widened. The rest of the letter stays, so "cafe" → "bar" can turn "café" into "baŕ".
- Offsets don't count a byte-order mark, which the copy keeps.
- Suggestions that change something are identical if each, accepted alone, leaves the story reading
  the same, wherever their passages are and whoever made them. Spaces count, but not how accents and
  line ends are encoded. They're joined into one change, from the first start to the last end.
- Suggestions conflict if they share a letter, if one inserts inside another, or if both insert at
  one point with nothing selected. That goes for two by the same reader too, and votes don't settle
  it. Neighbors that want different things both stand, even if both add text at one spot, as in
  "casa,;". But all that's between joined suggestions is inside their change, so a different
  suggestion there conflicts with them.
- A demoted suggestion stays on its own passage. One that changes nothing is demoted too, but
  conflicts with no other, and is widened as a comment is.
- A change is never divided for a comment's sake. A comment that starts or ends inside a change is
  widened to take in all of it, and is attached to it there.
- Comments are never joined, even if they're identical. One on the whole story goes at its end.
- Marks are numbered by where they start and end, then by writer, and then by file name and their
  order in the file, so the order of the command line doesn't matter.
- Text that looks like CriticMarkup, such as `{++` or `~>`, is written in parts, so that it's still
  exact. In unmarked text an empty comment separates them. In a comment, a backslash breaks the sign.
- A highlight or a change may run across paragraphs, and a comment keeps its line breaks.
- If one marks file is named more than once, by any path or link, the program says that it's named
  twice, and writes no copy and no report. Separate files with the same contents are both read.
- An unknown JSON field is an error, so that nothing is dropped unseen. So are replies that are
  nested deeper than the JSON reader allows, which is some 250 levels.
- The report also lists joined suggestions. It gives places as line:column, in letters, shows a line
  break as ¶, and shortens a passage of over 60 letters.
- Each output file is replaced whole or not at all, and the report is saved before the copy.
- An output is refused if the shell has sent it to an input, or to the file that the other output
  replaces. Both may be printed to one place. `> story` empties the story before the program starts,
  and `2>> story` adds the complaint to it, which the program doesn't prevent.

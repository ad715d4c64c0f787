# onecopy

Merges a workshop's overlapping comments and suggested edits into one copy of the story, in
CriticMarkup, which allows one highlight or suggestion on any stretch of text. It divides and groups
the highlights, trims each suggestion to the words that it changes, joins identical ones, turns
competing ones into comments that quote each alternative, and reports every anchor that it widened,
divided, demoted or trimmed.

Each reader marks a copy of the story, and saves it under their name, as in
[example/Ana.md](example/Ana.md) and [example/Luis.md](example/Luis.md):

    Afuera pasaba un colectivo {--vacío--}{++fantasma++}{>>Más inquietante.<<}.

Then one command merges them, and another checks that the story is intact:

    stet build    # writes the program to tmp/main
    tmp/main merge example/cuento.txt example/Ana.md example/Luis.md -o tmp/copy.md -r tmp/report.txt
    tmp/main reject tmp/copy.md | cmp - example/cuento.txt

`merge` prints the copy if there's no `-o`, and prints the report on standard error if there's no
`-r`. `reject` prints a copy with every suggestion rejected. The exit code is 1 for a mistake in the
marks or the markup, 2 for a wrong command line, a file that can't be read, a marks file that's
named twice or an output that's refused, and 3 if a write fails.

An output is refused, and nothing is written, if it would overwrite an input, the other output, or
an ordinary file that would be accepted with at least one mark if it were handed in for this story.
Any other file is replaced, such as an earlier merged copy, **a reader's file that has a fault**, or
one for another story. On a disk that ignores case, `-o out -r OUT` is only refused once the new
report has been saved.

## What goes in
The story and the readers' files are UTF-8 text. A reader's file whose name ends in `.md` or `.txt`,
in capitals or not, is a marked copy. Any other is JSON, and the two kinds can be mixed.

### Marked copies
The writer is the file's name, without its folders or its ending.

| A reader types | It becomes |
|-|-|
| `{++tan++}`, `{--muy--}` or `{~~muy~>tan~~}` | A suggestion. Changes with nothing between them are one. |
| `{==muy==}` | A comment on that passage, even with no words. Highlights with nothing between them are one. |
| `{>>Sobra.<<}` right after one of those | That mark's comment. Each further one in the row is a separate comment on the same passage. |
| `{>>Sobra.<<}` anywhere else | A comment at that point, or on the whole story if it's below the last line of text. |
| `{>>↳ Luis: No sé.<<}` | Luis's reply to the mark right before it, with not even a space between. With `↳↳` it answers that mark's latest `↳`, and so on. Spaces and tabs before the first arrow don't count. |

With its suggestions rejected, a copy has to read as the story. It doesn't matter how accents and
line ends are encoded, whether there's a byte-order mark, or how many line breaks are at the very
end, so long as only comments come after any that were added.

The program writes nothing, and names each faulty file with the line of one fault, if a copy has:
- any other difference from the story, such as an untracked edit or an older draft
- an unclosed tag, a substitution with no arrow, or a tag inside a change or a highlight
- a `{>>` inside a comment, which counts as an unclosed tag. Other openers there are kept as typed
- a reply with no name and colon, or with nothing to answer
- a comment that begins with `#`, digits and a space

That last one is how this program's own comments begin, so the file looks already merged. A merged
copy can't be marked and handed in again, and a reader's own `{>>#1 fan<<}` has to be reworded.
A file whose name leaves a blank writer is refused too. If the story itself has an opener such as
`{++`, even an untouched copy is refused. Readers have to break it with an empty comment, as in
`{{>><<}++`, or use JSON.

### JSON
[example/ana.json](example/ana.json) has the same marks as Ana's copy, in this form:

    {"writer": "Ana", "marks": [
      {"quote": "vacío", "replace": "fantasma", "comment": "Más inquietante.",
       "replies": [{"writer": "Luis", "text": "No sé."}]}
    ]}

| A mark's field | What it is |
|-|-|
| `quote` | The passage. If it appears more than once, even inside a word, add `occurrence`, counting from 1. |
| `start`, `end` | Another way to give the passage: Unicode code points from 0, with `end` left out. They're equal for an insertion. A `quote` beside them has to match. |
| `replace` | Makes the mark a suggestion. `""` deletes the passage. |
| `comment` | What the reader says. With no passage, it's about the whole story. |
| `replies` | Each has a `writer` and a `text`, and may have `replies` of its own. |
| `writer` | Who made the mark, if it isn't the file's `writer`. |

If a mark can't be placed for sure, the program names it and writes nothing.

Offsets need no `quote`, but give one if you can. Offsets that were counted in another draft, or in
bytes or UTF-16 units, land on the wrong text with no warning. With a quote, they're refused unless
the text there matches it.

## What comes out
See [example/copy.md](example/copy.md) and [example/report.txt](example/report.txt). Each mark has
the same number in both. Its thread is on the first piece of its passage, with `↳` before a reply,
and its later pieces say `continues #1 Ana`. Competing suggestions look like this:

    {==vacío==}{>>#5 Ana suggests «vacío» → «fantasma» (conflict 1): Más inquietante.<<}{>>#6 Luis suggests «vacío» → «sin nadie» (conflict 1)<<}

Each suggestion is trimmed first. It loses the words and gaps that its passage and its replacement
both begin with, and then those that both end with. A gap is one space, tab or line break, and a word
includes its punctuation. So «no le preguntó nada.» → «no le dijo nada.» becomes:

    no le {~~preguntó~>dijo~~}{>>#1 Ana suggests this<<} nada.

What's left may be an insertion or a deletion, and is what counts for numbering, joining and
conflicts. A suggestion that changes nothing isn't trimmed, and nor is the one change that joined
suggestions make.

If a suggestion is trimmed, its comment becomes a mark of its own, with its replies, on all that the
reader marked. The report gives both the same origin, such as "Ana.md, mark 1". A suggestion that
isn't trimmed, or has no comment, stays one mark and keeps its replies.

A CR right before an LF reads as one line break. So where one that a reader typed would fuse with a
whole one of the story's, that suggestion's line breaks are spelled as the story spells that one.
Elsewhere they stay as typed.

Suggestions that would each change the story into the same text are joined, and their edit is made
once. If Ana deletes the first "de " of "Salió de de la casa" and Luis the second, the copy has:

    Salió {~~de de ~>de ~~}{>>#1 Ana suggests this<<}{>>#2 Luis suggests this<<}la casa

That goes for one reader's marks too, so two marks that each delete a "no " of "no no no" delete
only one. To delete two words, use one mark that covers both.

Line breaks at the very end of the story don't count there, so a closing line is added once whether
it's typed before or after the last one. The joined change gives the text that its lowest-numbered
mark asked for. They do count for a suggestion that alters nothing else.

A mark that makes a fix and also changes something else isn't identical to the fix alone. If Ana
suggests «Salió de » → «Salí » and Luis deletes the second "de ", both stand, and accepting both
gives "Salí la casa".

## Limits
- **A lone CR isn't an LF** in quotes, in joining, or in telling whether a suggestion changes nothing.
  So the same line can be added twice if only one suggestion has a CR, whether typed or respelled. In
  a story with CR line ends, a passage that's retyped unchanged with LFs counts as a change.
- **Two changes that are accepted together can make one line break of two.** If one deletes all that's
  between a CR of the story and an LF that the other inserts, those then read as one CR LF.
- **A shared fix can be made twice** after trimming. «la casa» → «la vieja casa» and «la casa» → «la
  vieja casona» both stand, and give "la vieja vieja casona".
- **A rewrite that only adds to a word doesn't conflict with deleting it.** «casa» → «casa vieja» is
  trimmed to an insertion, so both stand.
- **A move is two suggestions.** If only its insertion is demoted, accepting everything loses the text.
- **A comment between a deletion and its insertion parts them,** so that one may stand alone.
- **A reply's name is all that's before its first colon.** `↳ a las 10:30` is a reply by "a las 10".
- **Copies with the same name have the same writer.** `ana/cuento.md` and `luis/cuento.md` are both by
  "cuento". A file name that isn't UTF-8 gives a garbled writer.
- **A quote can match half a letter.** Where "está" has a separate accent, "esta" → "está" gives it two.
- **`occurrence` counts matches that overlap.** "no, no" appears twice in "no, no, no".
- **`> out 2> out` writes the report over the start of the copy.** Use `> out 2>&1`, or `-o` and `-r`.

## How sure it is
The numbers are those of the rules in [NOTES.md](NOTES.md). Three limits apply to all of them:
- The proofs take letters and their spellings from the Unicode library. They compare texts a letter at
  a time. That the story then reads the same as a whole is only tested.
- The steps that read a file, place its marks and trim them are proved one by one, as far as the table
  says. That each gets the right input from the one before is only tested, and so is gathering the
  marks of all the files.
- In rules 5, 8 and 9, a suggestion means what's left of it after its line breaks are respelled and
  it's trimmed.

| Rule | Proved | Only tested |
|-|-|-|
| 1. The story is intact | Rejecting every suggestion in the copy gives back the story, byte for byte, whatever text it or the marks hold. That's so for `reject`, and for CriticMarkup as [src/markup.stet](src/markup.stet) defines it. | That the command reads and saves those very bytes. |
| 2. Nothing overlaps | The story is cut into pieces that never overlap and leave nothing out. Each change is one whole piece. | That each marked piece is written as one highlight or change, or in parts if it looks like markup. |
| 3. Comments are kept | Reading a JSON file keeps every mark, with its writer, comment and replies. (For a marked copy, see rule 10.) A comment is placed on all that its reader selected, even if its suggestion is trimmed. Merging keeps each mark once, on all of its passage. The copy has each comment and reply under its writer's name, and only a backslash can differ. | Finding the passage from a quote or offsets. That only a trimmed suggestion is parted from its comment. That a thread is written just once and right after its piece, that later pieces point back to it, and where backslashes go. |
| 4. Letters stay whole | Widening a suggestion to take in a loose accent doesn't alter the change that it makes. | That letters are kept whole, and that widening a selection of half a letter doesn't alter its change either. |
| 5. No rival is favored | Overlapping suggestions that would change the story in different ways all become comments, in one conflict. So do two identical ones and a different one between them. A suggestion that changes something stands, unless it or one that's joined with it has a rival. Accepting everything makes just the changes that stand, and each is byte for byte what one of its readers asked for. | That a suggestion gets its text from `replace`, how a demoted suggestion is quoted, and that separate conflicts get separate numbers. |
| 6. The report is complete | The program notes that a mark was widened, divided, demoted, joined or trimmed if it was, and otherwise doesn't. The first of a joined group isn't noted as joined. | Writing those notes out as the report. Noticing that a selection split a letter, and that no piece is counted twice. |
| 7. Readers' files and the story aren't overwritten | A file is only saved after the system has said that it's neither the story nor one of the readers' files being merged, and the program opens no other file to write. Nothing is written until both outputs have passed the check for a reader's marks. Another program could swap files after the checks. | That this check refuses just the files whose marks could have been merged. That `-o` and `-r` choose the right files. Links, output that the shell sends to a file, keeping the copy and the report apart, and replacing a file whole or not at all. |
| 8. An edit is made once | Suggestions that would change the story into the same text are joined, wherever they are, and stand or are demoted together. If they stand, they're one change, from their first start to their last end. Line breaks at the very end don't keep two apart, unless they're all that's altered. A lone CR for an LF anywhere else does, so such edits can be made twice. | That no other difference in how accents or line ends are encoded keeps two suggestions apart. |
| 9. A joined change suits all its readers | It gives the very text that one of them asked for, and that reads the same as what each of the others asked for, apart from line breaks at the very end. | That the one is the lowest-numbered. |
| 9. Trimming keeps the edit | Trimming only drops letters that the passage and its replacement both begin or both end with, and keeps the rest byte for byte. It finds all the whole words and gaps that they share there. | That it drops just what it found, and so never part of a word. That it drops less only if the suggestion changes nothing, or if two line breaks would become one. |
| 10. A marked copy is read faithfully | Cutting a copy into tags loses nothing. Each change, highlight, reply and comment that isn't empty goes into a mark at its place in the copy, and no mark takes in unmarked text there. Each mark is kept, with its writer and comment. The comparison with the story only passes if the two have the same letters, apart from the differences that don't count. | That a good copy is accepted, and what a refusal says. Which tags make one mark, and its exact replacement. Which comments are replies. A reply's name and words, what it answers, and that it stays with its mark. Which comments are on the whole story. That each mark goes to the same place in the story, also inside a letter. |
| 11. Marked copies and JSON agree | Nothing. | That thousands of generated readers, who write their marks both ways, get the same marks and the same merged copy. |
| 12. Only what's left joins or conflicts | The same as for rules 5 and 8. | That every suggestion is trimmed before it's merged. That what's left would lose no more if it had been selected, and that 20,000 retyped edits give the same copy as exact ones. |
| 13. Line breaks stay apart | Nothing. | That no line break is lost when one suggestion is accepted, for every short story, passage and replacement, in a marked copy and in JSON. |

It's proved that `merge` only succeeds if the writes of both the copy and the report did.
Refusing a marks file that's named twice is only tested.

It's also proved that merging, and writing the copy and the report, never crash on marks that were
read. That doesn't cover running out of memory, or of stack on nested replies, which is tested at
250 levels in JSON and 2,000 in a marked copy. That reading the files and trimming don't crash is
only tested.

The tests compare thousands of generated workshops with a plain model, and read their copies with a
parser of their own. Those have quotes, loose accents, repeated words, retyped passages, nested
replies, comments on the whole story and text that looks like CriticMarkup. A script runs a 2 MB story
with 20,000 marks, which takes about a second, and another does so with 20 marked copies. Neither the
merged copy nor reading marked ones has been tried with a real CriticMarkup editor.

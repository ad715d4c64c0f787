# onecopy

onecopy is for a writing workshop in which several readers mark up the same story. It merges all of
their comments and suggested edits into one copy, which the author can go through in one editor.

The copy is in CriticMarkup, a plain-text format in which `{==this==}` is a highlight, `{>>this<<}` is
a comment and `{~~this~>that~~}` is a suggested change. That format allows only one highlight or
suggestion on any stretch of text, but readers' marks often overlap. So onecopy divides overlapping
highlights into pieces, and makes an edit once however many readers ask for it. If suggestions
compete, it turns them all into comments, so that none is favored. It also writes a report of each
mark that it had to adjust. Rejecting every suggestion in the copy gives back the story exactly.

## Merging a workshop
Each reader marks a copy of the story, and saves it under their own name. In the example, Ana and Luis
have both read [cuento.txt](example/cuento.txt). Their highlights overlap, they both delete a doubled
"muy", and they want different words for "vacío". [Ana.md](example/Ana.md) has this sentence:

    Afuera pasaba un colectivo {--vacío--}{++fantasma++}{>>Más inquietante.<<}.

And [Luis.md](example/Luis.md) has this one:

    Afuera pasaba un colectivo {~~vacío~>sin nadie~~}.

To build the program and merge their copies, run this from the project's top folder:

    stet build
    tmp/main merge example/cuento.txt example/Ana.md example/Luis.md -o tmp/copy.md -r tmp/report.txt

The merged copy is now in tmp/copy.md:

    La última mesa

    {==Llovía sobre ==}{>>#1 Ana: ¿La avenida o la provincia?<<}{>>↳ Luis: La avenida.<<}{>>↳↳ Ana: Dale.<<}{==Corrientes==}{>>#2 Luis: Buen arranque.<<}{>>continues #1 Ana<<}{== cuando Elvira entró==}{>>continues #2 Luis<<} al café. Pidió un cortado y se sentó{~~ muy muy~> muy~~}{>>#3 Luis suggests this<<}{>>#4 Ana suggests this<<} cerca de la ventana.

    El mozo, que la conocía desde siempre, no le preguntó nada. Afuera pasaba un colectivo {==vacío==}{>>#5 Ana suggests «vacío» → «fantasma» (conflict 1): Más inquietante.<<}{>>#6 Luis suggests «vacío» → «sin nadie» (conflict 1)<<}.
    {>>#7 Ana, on the whole story: Me quedé con ganas de más.<<}

Each mark has a number. Its comment and its replies, which begin with `↳`, are on the first piece of
its passage, and its later pieces say `continues #1 Ana`.

The report, in tmp/report.txt, uses the same numbers. It begins like this, and
[example/report.txt](example/report.txt) shows the rest:

    7 marks: 2 widened, 2 divided, 2 demoted, 1 joined, 2 trimmed

    #1 Ana (example/Ana.md, mark 1) «Llovía sobre Corrientes» at 3:1
      divided into 2 parts: «Llovía sobre » at 3:1, «Corrientes» at 3:14

| The report says | What happened to the mark |
|-|-|
| widened | It covers more than was marked, so as to take in a whole letter or a whole change. |
| divided | It's in several pieces, because of another mark or because its text looks like CriticMarkup. |
| demoted | It was a suggestion, and became a comment because it conflicts with another or changes nothing. |
| joined | It asks for the same edit as an earlier suggestion, so the two stand or are demoted together. |
| trimmed | It was a suggestion that retyped some words unchanged, and those were left out of it. |

To check that the story is intact, reject every suggestion and compare. This prints nothing if the two
are the same:

    tmp/main reject tmp/copy.md | cmp - example/cuento.txt

## What goes in
The story and the readers' files are UTF-8 text. A reader's file whose name ends in `.md` or `.txt`,
in capitals or not, is a marked copy. Any other is JSON, and the two kinds can be mixed.

### Marked copies
The writer is the file's name, without its folders or its ending.

| A reader types | It becomes |
|-|-|
| `{++tan++}`, `{--muy--}` or `{~~muy~>tan~~}` | A suggestion. Changes with nothing between them are one. |
| `{==muy==}` | A comment on that passage, even with no words. Highlights with nothing between them are one. |
| `{>>Sobra.<<}` right after one of those | That mark's comment. Each further one in the row is a separate comment on the same passage. |
| `{>>Sobra.<<}` anywhere else | A comment at that point, or on the whole story if it's below the last line of text. |
| `{>>↳ Luis: No sé.<<}` | Luis's reply to the mark right before it, with not even a space between. With `↳↳` it answers that mark's latest `↳`, and so on. Spaces and tabs before the first arrow don't count. |

With its suggestions rejected, a copy has to read as the story. It doesn't matter how accents and
line ends are encoded, whether there's a byte-order mark, or how many line breaks are at the very
end, so long as only comments come after any that were added.

The program writes nothing, and names each faulty file with the line of one fault, if a copy has:
- any other difference from the story, such as an untracked edit or an older draft
- an unclosed tag, a substitution with no arrow, or a tag inside a change or a highlight
- a `{>>` inside a comment, which counts as an unclosed tag. Other openers there are kept as typed
- a reply with no name and colon, or with nothing to answer
- a comment that begins with `#`, digits and a space

That last one is how this program's own comments begin, so the file looks already merged. A merged
copy can't be marked and handed in again, and a reader's own `{>>#1 fan<<}` has to be reworded.
A file whose name leaves a blank writer is refused too. If the story itself has an opener such as
`{++`, even an untouched copy is refused. Readers have to break it with an empty comment, as in
`{{>><<}++`, or use JSON.

### JSON
[example/ana.json](example/ana.json) has the same marks as Ana's copy. A file has this form:

    {"writer": "Ana", "marks": [
      {"quote": "vacío", "replace": "fantasma", "comment": "Más inquietante.",
       "replies": [{"writer": "Luis", "text": "No sé."}]}
    ]}

| A mark's field | What it is |
|-|-|
| `quote` | The passage. If it appears more than once, even inside a word, add `occurrence`, counting from 1. |
| `start`, `end` | Another way to give the passage: Unicode code points from 0, with `end` left out. They're equal for an insertion. A `quote` beside them has to match. |
| `replace` | Makes the mark a suggestion. `""` deletes the passage. |
| `comment` | What the reader says. With no passage, it's about the whole story. |
| `replies` | Each has a `writer` and a `text`, and may have `replies` of its own. |
| `writer` | Who made the mark, if it isn't the file's `writer`. |

If a mark can't be placed for sure, the program names it and writes nothing.

Offsets need no `quote`, but give one if you can. Offsets that were counted in another draft, or in
bytes or UTF-16 units, land on the wrong text with no warning. With a quote, they're refused unless
the text there matches it.

## What becomes of a suggestion
### Trimming
Each suggestion is trimmed first. It loses the words and gaps that its passage and its replacement
both begin with, and then those that both end with. A gap is one space, tab or line break, and a word
includes its punctuation. So «no le preguntó nada.» → «no le dijo nada.» becomes:

    no le {~~preguntó~>dijo~~}{>>#1 Ana suggests this<<} nada.

What's left may be an insertion or a deletion, and is what counts for numbering, joining and
conflicts. A suggestion that changes nothing isn't trimmed, and nor is the one change that joined
suggestions make.

If a suggestion is trimmed, its comment becomes a mark of its own, with its replies, on all that the
reader marked. The report gives both the same origin, such as "Ana.md, mark 1". A suggestion that
isn't trimmed, or has no comment, stays one mark and keeps its replies.

### Line breaks
A CR right before an LF reads as one line break. So where one that a reader typed would fuse with a
whole one of the story's, that suggestion's line breaks are spelled as the story spells that one.
Elsewhere they stay as typed.

### Joining
Suggestions that would each change the story into the same text are joined, and their edit is made
once. If Ana deletes the first "de " of "Salió de de la casa" and Luis the second, the copy has:

    Salió {~~de de ~>de ~~}{>>#1 Ana suggests this<<}{>>#2 Luis suggests this<<}la casa

That goes for one reader's marks too, so two marks that each delete a "no " of "no no no" delete
only one. To delete two words, use one mark that covers both.

Line breaks at the very end of the story don't count there, so a closing line is added once whether
it's typed before or after the last one. The joined change gives the text that its lowest-numbered
mark asked for. They do count for a suggestion that alters nothing else.

A mark that makes a fix and also changes something else isn't identical to the fix alone. If Ana
suggests «Salió de » → «Salí » and Luis deletes the second "de ", both stand, and accepting both
gives "Salí la casa".

## Outputs and exit codes
Without `-o`, `merge` prints the copy. Without `-r`, it prints the report on standard error.

An output is refused, and nothing is written, if it would overwrite an input, the other output, or
an ordinary file that would be accepted with at least one mark if it were handed in for this story.
Any other file is replaced, such as an earlier merged copy, **a reader's file that has a fault**, or
one for another story. On a disk that ignores case, `-o out -r OUT` is only refused once the new
report has been saved.

| Exit code | What it means |
|-|-|
| 1 | There's a mistake in the marks or the markup. |
| 2 | The command line is wrong, a file can't be read, a reader's file is named twice, or an output is refused. |
| 3 | A write failed. |

## Limits
- **A lone CR isn't an LF** in quotes, in joining, or in telling whether a suggestion changes nothing.
  So the same line can be added twice if only one suggestion has a CR, whether typed or respelled. In
  a story with CR line ends, a passage that's retyped unchanged with LFs counts as a change. And
  when `reject` gives the line of a broken tag, it doesn't count lone CRs.
- **Two changes that are accepted together can make one line break of two.** If one deletes all that's
  between a CR of the story and an LF that the other inserts, those then read as one CR LF.
- **A shared fix can be made twice** after trimming. «la casa» → «la vieja casa» and «la casa» → «la
  vieja casona» both stand, and give "la vieja vieja casona".
- **A rewrite that only adds to a word doesn't conflict with deleting it.** «casa» → «casa vieja» is
  trimmed to an insertion, so both stand.
- **A move is two suggestions.** If only its insertion is demoted, accepting everything loses the text.
- **A comment between a deletion and its insertion parts them,** so that one may stand alone.
- **A reply's name is all that's before its first colon.** `↳ a las 10:30` is a reply by "a las 10".
- **Copies with the same name have the same writer.** `ana/cuento.md` and `luis/cuento.md` are both by
  "cuento". A file name that isn't UTF-8 gives a garbled writer.
- **A quote can match half a letter.** Where "está" has a separate accent, "esta" → "está" gives it two.
- **`occurrence` counts matches that overlap.** "no, no" appears twice in "no, no, no".
- **`> out 2> out` writes the report over the start of the copy.** Use `> out 2>&1`, or `-o` and `-r`.

## What's proved and what's only tested
What's proved holds for every input, and `stet prove --thorough` checks it. What's only tested has been
tried on many inputs, by `stet test --thorough --scripts`. Three limits apply to all of the proofs:
- They take letters and their spellings from the Unicode library, and compare texts a letter at a time.
  It's only tested that the story then reads the same as a whole.
- The steps that read a file, place its marks and trim them are proved one by one, as far as is said
  below. It's only tested that each gets the right input from the one before, and that the marks of
  all the files are gathered.
- In the proofs about conflicts and joining, a suggestion means what's left of it after its line
  breaks are respelled and it's trimmed.

**The story is intact.** It's proved that rejecting every suggestion in the copy gives back the story,
byte for byte, whatever text it or the marks hold. That's so for `reject`, and for CriticMarkup as
[src/markup.stet](src/markup.stet) defines it. It's only tested that the command reads and saves those
very bytes.

**Nothing overlaps.** It's proved that the story is cut into pieces that never overlap and leave
nothing out, and that each change is one whole piece. It's only tested that each marked piece is
written as one highlight or change, or in parts if it looks like markup.

**Comments are kept.** It's proved that reading a JSON file keeps every mark, with its writer, comment
and replies, and that a comment is placed on all that its reader selected, even if its suggestion is
trimmed. It's also proved that merging keeps each mark once, on all of its passage, and that the copy
has each comment and reply under its writer's name, where only a backslash can differ. Finding the
passage from a quote or offsets is only tested, and so is where backslashes go. It's also only tested
that just a trimmed suggestion is parted from its comment, that a thread is written once and right
after its piece, and that later pieces point back to it.

**A letter stays with its accent.** This is only tested. It's proved that widening a suggestion to take
in a loose accent doesn't alter the change that it makes, but for a selection of half a letter that's
only tested too.

**No competing suggestion is favored.** It's proved that overlapping suggestions that would change the
story in different ways all become comments, in one conflict, and that so do two identical ones and a
different one between them. It's also proved that a suggestion that changes something stands, unless it
or one that's joined with it has a rival. Accepting everything is proved to make just the changes that
stand, each byte for byte as one of its readers asked. It's only tested that a suggestion gets its text
from `replace`, that a demoted one is quoted correctly, and that separate conflicts get separate numbers.

**The report is complete.** It's proved that the program notes that a mark was widened, divided,
demoted, joined or trimmed if it was, and otherwise doesn't. The first of a joined group isn't noted as
joined. Writing those notes out as the report is only tested. So are noticing that a selection split a
letter, and counting no piece twice.

**The story and the readers' files aren't overwritten.** It's proved that a file is only saved after
the system has said that it's neither the story nor one of the readers' files being merged, and that
the program opens no other file to write. It's also proved that nothing is written until both outputs
have passed the check for a reader's marks, and that `merge` only succeeds if the copy and the report
were both written. Another program could still swap files after the checks. It's only tested that the
check refuses just the files whose marks could have been merged, and that `-o` and `-r` choose the
right files. The tests alone also cover links, output that the shell sends to a file, keeping the copy
and the report apart, replacing a file whole or not at all, and refusing a reader's file that's named
twice.

**An edit is made once.** It's proved that suggestions that would change the story into the same text
are joined, wherever they are, and stand or are demoted together. If they stand, they're one change,
from their first start to their last end. Line breaks at the very end don't keep two apart, unless
they're all that's altered. A lone CR for an LF anywhere else does, so such edits can be made twice.
It's only tested that no other difference in how accents or line ends are encoded keeps two apart.

**A joined change does what its readers asked.** It's proved that it gives the very text that one of
them asked for, and that this reads the same as what each of the others asked for, apart from line
breaks at the very end. It's only tested that the one is the lowest-numbered.

**Trimming keeps the edit.** It's proved that trimming only drops letters that the passage and its
replacement both begin or both end with, that it keeps the rest byte for byte, and that it finds all
the whole words and gaps that they share there. It's only tested that it drops just what it found, and
so never part of a word, and that it drops less only if the suggestion changes nothing or two line
breaks would become one.

**Only what's left after trimming joins or conflicts.** The proofs about conflicts and joining cover
what's left. It's only tested that every suggestion is trimmed before it's merged, that what's left
would lose no more if it had been selected, and that 20,000 retyped edits give the same copy as exact
ones.

**A marked copy is read faithfully.** It's proved that cutting a copy into tags loses nothing, that
each change, highlight, reply and comment that isn't empty goes into a mark at its place in the copy,
and that no mark takes in unmarked text there. It's also proved that each mark is kept, with its writer
and comment, and that the comparison with the story only passes if the two have the same letters, apart
from the differences that don't count. It's only tested that a good copy is accepted, and that each
mark goes to the same place in the story, also inside a letter. The tests alone also cover what a
refusal says, which tags make one mark, its exact replacement, and which comments are replies or are on
the whole story. A reply's name and words, what it answers and its staying with its mark are only
tested too.

**Marked copies and JSON agree.** This is only tested. Thousands of generated readers write their marks
both ways, and get the same marks and the same merged copy.

**Line breaks stay apart when one change is accepted alone.** This is only tested. The tests try every
short story, passage and replacement, in a marked copy and in JSON.

**The program doesn't crash.** It's proved that merging, and writing the copy and the report, never
crash on marks that were read. That doesn't cover running out of memory, or of stack on nested replies,
which is tested at 250 levels in JSON and 2,000 in a marked copy. It's only tested that reading the
files and trimming don't crash.

The tests compare thousands of generated workshops with a plain model, and read their copies with a
parser of their own. Those have quotes, loose accents, repeated words, retyped passages, nested
replies, comments on the whole story and text that looks like CriticMarkup. A script runs a 2 MB story
with 20,000 marks, which takes about a second, and another does so with 20 marked copies. Neither the
merged copy nor reading marked ones has been tried with a real CriticMarkup editor.

[NOTES.md](NOTES.md) has the rules that must always hold, and the finer ones that this page leaves out.

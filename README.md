# onecopy

Merges a workshop's overlapping comments and suggested edits into one copy of the story, in
CriticMarkup, which allows one highlight or suggestion on any stretch of text. It divides and groups
the highlights, joins identical suggestions, turns competing ones into comments that quote each
alternative, and reports every anchor that it widened, divided or demoted.

    stet build    # writes the program to tmp/main
    tmp/main merge example/cuento.txt example/ana.json example/luis.json -o tmp/copy.md -r tmp/report.txt
    tmp/main reject tmp/copy.md | cmp - example/cuento.txt

`merge` prints the copy if there's no `-o`, and prints the report on standard error if there's no
`-r`. `reject` prints a copy with every suggestion rejected. The exit code is 1 for a mistake in the
marks or the markup, 2 for a wrong command line or a file that can't be read, and 3 if a write fails.

## What goes in
The story is UTF-8 text. The marks are in any number of JSON files, such as
[example/ana.json](example/ana.json):

    {"writer": "Ana", "marks": [
      {"quote": "vacío", "replace": "fantasma", "comment": "Más inquietante.",
       "replies": [{"writer": "Luis", "text": "No sé."}]}
    ]}

| A mark's field | What it is |
|-|-|
| `quote` | The passage. If it appears more than once, even inside a word, add `occurrence`, counting from 1. |
| `start`, `end` | Another way to give the passage: Unicode code points from 0, with `end` left out. They're equal for an insertion. A `quote` beside them has to match. |
| `replace` | Makes the mark a suggestion. `""` deletes the passage. |
| `comment` | What the reader says. With no passage, it's about the whole story. |
| `replies` | Each has a `writer` and a `text`, and may have `replies` of its own. |
| `writer` | Who made the mark, if it isn't the file's `writer`. |

If a mark can't be placed for sure, the program names it and writes nothing.

## What comes out
See [example/copy.md](example/copy.md) and [example/report.txt](example/report.txt). Each mark has
the same number in both. Its thread is on the first piece of its passage, with `↳` before a reply,
and its later pieces say `continues #1 Ana`. Competing suggestions look like this:

    {==vacío==}{>>#5 Ana suggests «vacío» → «fantasma» (conflict 1): Más inquietante.<<}{>>#6 Luis suggests «vacío» → «sin nadie» (conflict 1)<<}

## How sure it is
**Proved,** of the merge that comes between reading the marks and writing the copy:
- The story is cut into pieces that never overlap and leave nothing out.
- Every mark is kept once, with its writer and replies, on pieces that cover all of its passage.
- Two overlapping suggestions only both stay suggestions if they end up on the very same stretch.
  That they're then identical is only tested.
- Once identical suggestions are joined, the search for conflicts finds all that overlap another,
  and no others. That all of those then become comments is only tested.

**Checked on every run:** before anything is written, the copy is read back with every suggestion
rejected, and has to equal the story byte for byte.

**Only tested:** reading and placing the marks, keeping letters whole, joining, writing the threads
and the report, and never overwriting an input. The tests include thousands of generated workshops,
and a 2 MB story with 20,000 marks, which takes about a second. The copy hasn't been tried in a real
CriticMarkup editor.

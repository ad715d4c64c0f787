# Reviews

## 2027-01-07, after trimming (fb8a5e7)
I found one bug, a small one.

### What I tried
- 60,000 random workshops through the built program, with retyped passages, loose accents, flags,
  Hangul, all three line ends and text that looks like CriticMarkup. All kept the story, the threads
  and whole letters, and each change that stood read as its reader asked. The 45,000 with no such
  text gave the same copy from JSON and from marked copies. The 30,000 with only ordinary letters and
  no lone CR were also trimmed, joined and demoted as a model of my own says.
- By hand: broken tags, replies, the end of the story, an empty story, a repeated paragraph, a marked
  copy as the story, and odd JSON.
- Outputs by links, pipes and redirections, a full disk, and piping `merge` into `reject`.
- A 2 MB story with up to 175,000 marks, with 20,000 long quotes, and retyped whole by 20 readers.
  None took over 4 seconds.

### Bug: a closing line that two readers both add is added twice
    printf 'Vio la casa.\n'                > cuento.txt
    printf 'Vio la casa.{++\nSe fue.++}\n' > Ana.md
    printf 'Vio la casa.\n{++Se fue.++}\n' > Eva.md
    tmp/main merge cuento.txt Ana.md Eva.md

**The right answer** is one change, under both names. With its suggestion accepted, each reader's copy
is `Vio la casa.\nSe fue.\n`, byte for byte. Rule 8 says that an edit is made once at most, whatever
each reader selected. README.md says that in a copy it doesn't matter how many line breaks are at the
very end, and many editors add Eva's last one unasked. Without it in her file, and with one inside her
tag, the two are joined.

**The program** exits with 0, reports "0 joined", and lets both stand, so accepting both ends the
story with "Se fue." twice:

    Vio la casa.{++
    Se fue.++}{>>#1 Ana suggests this<<}
    {++Se fue.++}{>>#2 Eva suggests this<<}

The same happens with a closing paragraph, and where both retype the last sentence to add the line.

### For the owner to decide
I saw each of these. They follow the written rules, but could hurt a user, worst first.
1. **A reader's file that isn't among the inputs can be overwritten.** With the output's name
   forgotten, `merge cuento.txt -o *.md` replaces Ana.md with a merge of the others, and exits with 0.
   Her marks are gone. Rule 7 is only kept for the files that are read.
2. **Trimming lets a shared fix be made twice.** Ana retypes «Vio la casa.» as «Vio la vieja casa.»,
   and Luis as «Vio la vieja casona.». Untrimmed, they'd conflict. Now both stand, and accepting both
   gives "Vio la vieja vieja casona.". Likewise, if Ana retypes «Salió de de la casa vieja.» as «Salió
   de la casa nueva.» and Luis deletes the first "de ", accepting both gives "Salió la casa nueva.".
   README.md names this gap, but it now reaches readers who marked the very same text.
3. **A comment on a retyped sentence moves to what's left** (open in NOTES.md). "Toda la frase suena
   rara", on «Dijo que no que no.» → «Dijo que no.», ends up on just "no que ". Only the report shows
   what it was on.
4. **A reply with no name is accepted if it has a colon anywhere.** `{>>↳ mirá https://rae.es<<}`
   becomes a reply by "mirá https", written as `↳ mirá https: //rae.es`. "a las 10:30" is split too.
5. **A reply with a space before its arrow isn't a reply.** `{>> ↳ Luis: no <<}` in Ana's copy becomes
   her own comment, `#1 Ana:  ↳ Luis: no`, with no warning.
6. **A comment between a deletion and its insertion parts them.** Against Luis's «casa» → «torre»,
   Ana's `{--casa--}{>>x<<}{++choza++}` has its deletion demoted while its insertion stands, which
   gives "casachoza".
7. **Offsets with no quote can miss silently.** In "👍 Vio la casa.", the UTF-16 offsets 10 to 14
   with "choza" give "Vio la cchoza".
8. **A quote can match half a letter.** Where "está" has a separate accent, "esta" → "está" gives it
   two accents. The report only says that it was widened.
9. **A lone CR isn't an LF in joining** (open in NOTES.md). Two readers who add the same line, one
   with a lone CR, can both stand. In a story with CR line ends, a passage that's retyped unchanged
   with LFs counts as a change, and demotes another reader's fix inside it.
10. **`> out 2> out` writes the report over the start of the copy,** and exits with 0, though NOTES.md
    says that both may be printed to one place. `> out 2>&1` works.

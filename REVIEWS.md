# Reviews
Both bugs below have been fixed, and so have the first review's cases 1, 3 and 5 and the second's
case 7. The owner has kept the others as built, and README.md gives them as limits.

## 2027-01-07, after trimming (fb8a5e7)
I found one bug, a small one.

### What I tried
- 60,000 random workshops through the built program, with retyped passages, loose accents, flags,
  Hangul, all three line ends and text that looks like CriticMarkup. All kept the story, the threads
  and whole letters, and each change that stood read as its reader asked. The 45,000 with no such
  text gave the same copy from JSON and from marked copies. The 30,000 with only ordinary letters and
  no lone CR were also trimmed, joined and demoted as a model of my own says.
- By hand: broken tags, replies, the end of the story, an empty story, a repeated paragraph, a marked
  copy as the story, and odd JSON.
- Outputs by links, pipes and redirections, a full disk, and piping `merge` into `reject`.
- A 2 MB story with up to 175,000 marks, with 20,000 long quotes, and retyped whole by 20 readers.
  None took over 4 seconds.

### Bug: a closing line that two readers both add is added twice
    printf 'Vio la casa.\n'                > cuento.txt
    printf 'Vio la casa.{++\nSe fue.++}\n' > Ana.md
    printf 'Vio la casa.\n{++Se fue.++}\n' > Eva.md
    tmp/main merge cuento.txt Ana.md Eva.md

**The right answer** is one change, under both names. With its suggestion accepted, each reader's copy
is `Vio la casa.\nSe fue.\n`, byte for byte. Rule 8 says that an edit is made once at most, whatever
each reader selected. README.md says that in a copy it doesn't matter how many line breaks are at the
very end, and many editors add Eva's last one unasked. Without it in her file, and with one inside her
tag, the two are joined.

**The program** exits with 0, reports "0 joined", and lets both stand, so accepting both ends the
story with "Se fue." twice:

    Vio la casa.{++
    Se fue.++}{>>#1 Ana suggests this<<}
    {++Se fue.++}{>>#2 Eva suggests this<<}

The same happens with a closing paragraph, and where both retype the last sentence to add the line.

### For the owner to decide
I saw each of these. They follow the written rules, but could hurt a user, worst first.
1. **A reader's file that isn't among the inputs can be overwritten.** With the output's name
   forgotten, `merge cuento.txt -o *.md` replaces Ana.md with a merge of the others, and exits with 0.
   Her marks are gone. Rule 7 is only kept for the files that are read.
2. **Trimming lets a shared fix be made twice.** Ana retypes «Vio la casa.» as «Vio la vieja casa.»,
   and Luis as «Vio la vieja casona.». Untrimmed, they'd conflict. Now both stand, and accepting both
   gives "Vio la vieja vieja casona.". Likewise, if Ana retypes «Salió de de la casa vieja.» as «Salió
   de la casa nueva.» and Luis deletes the first "de ", accepting both gives "Salió la casa nueva.".
   README.md names this gap, but it now reaches readers who marked the very same text.
3. **A comment on a retyped sentence moves to what's left** (open in NOTES.md). "Toda la frase suena
   rara", on «Dijo que no que no.» → «Dijo que no.», ends up on just "no que ". Only the report shows
   what it was on.
4. **A reply with no name is accepted if it has a colon anywhere.** `{>>↳ mirá https://rae.es<<}`
   becomes a reply by "mirá https", written as `↳ mirá https: //rae.es`. "a las 10:30" is split too.
5. **A reply with a space before its arrow isn't a reply.** `{>> ↳ Luis: no <<}` in Ana's copy becomes
   her own comment, `#1 Ana:  ↳ Luis: no`, with no warning.
6. **A comment between a deletion and its insertion parts them.** Against Luis's «casa» → «torre»,
   Ana's `{--casa--}{>>x<<}{++choza++}` has its deletion demoted while its insertion stands, which
   gives "casachoza".
7. **Offsets with no quote can miss silently.** In "👍 Vio la casa.", the UTF-16 offsets 10 to 14
   with "choza" give "Vio la cchoza".
8. **A quote can match half a letter.** Where "está" has a separate accent, "esta" → "está" gives it
   two accents. The report only says that it was widened.
9. **A lone CR isn't an LF in joining** (open in NOTES.md). Two readers who add the same line, one
   with a lone CR, can both stand. In a story with CR line ends, a passage that's retyped unchanged
   with LFs counts as a change, and demotes another reader's fix inside it.
10. **`> out 2> out` writes the report over the start of the copy,** and exits with 0, though NOTES.md
    says that both may be printed to one place. `> out 2>&1` works.

## 2027-01-07, a second look (f807b98)
I looked where the review above didn't, and found one more bug. It needs a file with CR line ends.

### What I tried
- 20,000 random copies whose accents, line ends and byte-order mark were chosen apart from the story's.
  I accepted all of a reader's changes at once, in her copy and in the merged one. The two only
  differed by the bug below, or where her own marks joined or conflicted.
- 20,000 odd, damaged or cut-short copies, and 20,000 odd quotes, some with parts of letters. Nothing
  crashed, and no copy that differed from the story was accepted.
- 20,000 reports, each checked against its copy: places, passages, parts, conflict numbers and counts.
  All agreed.
- Odd options and file names, closed streams, repeated JSON keys, and control characters in the report.
- 100 runs that were sent a kill signal around the time of saving, and eight runs at once to one
  output. The copy was always the old one or the whole new one, and no stray file was left.
- A 2 MB story with 20,000 quotes from another draft, 2,000 highlights that all overlap, 50,000 rivals,
  100,000 replies, or a tag on every letter. The slowest took 4 seconds.

### Bug: a reader's line break is lost if one file has CR line ends and the other LF
    printf 'Llovía.\rSe fue.\r'         > cuento.txt
    printf 'Llovía.\n{++\n++}Se fue.\n' > Ana.md
    tmp/main merge cuento.txt Ana.md

**The right answer** is a change that puts a blank line before "Se fue.", as it does when both files
have CR, both have LF, or the story has CR LF. README.md says that it doesn't matter how a copy's line
ends are encoded, NOTES.md counts CR among them, and rule 10 says that nothing a reader wrote is lost.

**The program** exits with 0, and reports "widened to keep a letter whole". Its change turns one line
break into one line break, so accepting it adds no blank line:

    Llovía.{~~\r~>\r\n~~}{>>#1 Ana suggests this<<}Se fue.\r

Two more inputs go wrong likewise:
- On `Llovía.\nSe fue.\n`, the copy `Llovía.{++\r++}\rSe fue.\r` is demoted to "Ana suggests no change".
- On `Llovía.\r\rSe fue.\r`, the copy `Llovía.\n{~~\nSe~>\nY se~~} fue.\n` gives `{~~\rSe~>Y se~~}`. That
  deletes the author's blank line under Ana's name, though she kept it.

### For the owner to decide
I saw each of these. No written rule forbids them, but they could hurt a user, worst first.
1. **Half of a move can stand, and lose the sentence.** Ana moves one with `{--Llovía. --}Vio la casa.
   {++Llovía. ++}Se fue.`, and Luis inserts "Dudó. " at the same spot. Her insertion is demoted and her
   deletion stands, so accepting everything drops "Llovía.". Nothing says that the two go together.
2. **Readers who don't rename their copies lose their names.** With `ana/cuento.md` and
   `luis/cuento.md`, every mark in the copy is by "cuento", with no warning.
3. **Rival rewrites of the very same word both stand if one only adds to it.** Ana suggests «casa» →
   «casa vieja», and Luis deletes «casa». Once hers is trimmed they don't conflict, and accepting both
   gives "Vio la  vieja.".
4. **One reader's own edits can be joined, so that one is lost** (README.md names this). Ana's
   `Dudó{++.++}.{++.++}` asks for "Dudó...", and the merged copy gives "Dudó..", though in a marked
   copy she plainly wants both.
5. **`occurrence` counts matches that overlap,** which README.md doesn't say. In "No, no, no, no. Dijo
   que no, no.", occurrence 2 of "no, no" is in the first sentence. A reader who counts separate matches
   means the second, and gets no warning.
6. **A file name that isn't UTF-8 garbles its writer.** A Latin-1 `José.md`, as from an old zip file,
   is accepted, and the copy has the private-use character U+10FEE9 for the "é".
7. **A refused run can leave a file.** If `out` doesn't exist yet, `-o ./out -r out` exits with 2 and
   says that it "would overwrite", but has already saved the report there.

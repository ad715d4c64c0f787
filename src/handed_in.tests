// Tries rules 10, 11 and 13 of NOTES.md on generated readers, who each write the same marks twice:
// in a copy of the story, and in JSON.
import json
import random
import unicode
import ./copies
import ./helpers { offsets_of, pick, reading, texts_of }
import ./json_marks
import ./manuscript
import ./marks { Mark, Problems }
import ./merge
import ./story { Story }

const letters: List<Text> = [
  "a",
  "a",
  " ",
  "é",
  "e\u{301}",
  "ü\u{301}",
  "\u{301}",
  "👍🏽",
  "\n",
  "\r\n",
  "\r",
  "}",
  "↳",
]

const typed_texts: List<Text> = ["", "", "a", "é", "e\u{301}", "\u{301}", "\r\n", "~>", `{`]

const remarks: List<Text> = [
  "Sí: no",
  " ",
  " y ↳ a: b",
  "\n↳ a: b",
  "#1",
  "e\u{301}\r\n",
  `{++a++}`,
  "<",
]

// It has a line of text, so that there's a last one.
fn draw_story(edit rng: random.Rng) -> Text {
  var drawn: List<Text> = ["a"]
  for _ in 0..rng.below(9) { drawn.push(pick(edit rng, letters)) }
  rng.shuffle(edit drawn)
  drawn.join("")
}

// A reader goes through the story once, from its start.
type Reader {
  rng: random.Rng,
  text: Text,
  line_end: Text,
  at: Int = 0,  // This is in code points.
  marked: Text = "",
  written: List<Text> = [],
}

fn Reader.remaining(self) -> Int { @text.char_count() - @at }

// Moves on, and returns what was passed, with its whole letters as an editor might respell them.
fn Reader.advance(edit self, count: Int) -> Text {
  start = offsets_of(@text)[@at]
  @at += min(count, @remaining())
  end = offsets_of(@text)[@at]
  var passed = "", edge = 0
  for letter in unicode.graphemes(@text) {
    part = letter[(start - edge).clamp(0, letter.size)..(end - edge).clamp(0, letter.size)]
    edge += letter.size
    if part != letter {
      passed.add(part)
    } else if reading(letter) == "\n" {
      passed.add(@line_end)
    } else {
      passed.add(pick(edit @rng, [unicode.nfc(letter), unicode.nfd(letter)]))
    }
  }

  passed
}

fn Reader.add_tag(edit self, tag: Str) {
  @marked.add(tag)
  if @rng.below(4) == 0 { @marked.add(`{>><<}`) }
}

// Returns the replies as JSON.
fn Reader.add_replies(edit self, depth: Int) -> Text {
  var replies = List<Text>()
  for _ in 0..if depth > 3 { 0 } else { @rng.below(3) } {
    writer = pick(edit @rng, ["Eva", "María José"])
    text = "{@marked.size}{pick(edit @rng, remarks)}"
    gap = pick(edit @rng, ["", " ", "  "])
    padding = pick(edit @rng, ["", " ", "\t", " \t ", "\u{a0}"])
    @add_tag("\{>>{padding}{"↳".repeat(depth)}{gap}{writer}{gap}:{gap}{text}<<}")
    answers = @add_replies(depth + 1)
    replies.push("\{\"writer\":\"{writer}\",\"text\":{json.quote(text)},\"replies\":{answers}}")
  }

  "[{replies.join(",")}]"
}

fn Reader.add_thread(edit self, fields: Str, has_words: Bool = true) {
  comment = if has_words { pick(edit @rng, remarks) } else { "" }
  if has_words { @add_tag("\{>>{comment}<<}") }
  replies = @add_replies(1)
  @written.push("\{{fields}\"comment\":{json.quote(comment)},\"replies\":{replies}}")
}

fn Reader.add_loose_comments(edit self) {
  byte = offsets_of(@text)[@at]
  blank = unicode.split_suffix_where(@text[..byte], character => character.is_space()).1
  is_in_line_end = blank.ends_with("\r") and @text[byte..].starts_with("\n")
  is_below = @text[byte..].is_blank() and reading(blank).count("\n") > Int(is_in_line_end)
  for _ in 0..@rng.below(5) - 2 {
    @add_thread(if is_below { "" } else { "\"start\":{@at},\"end\":{@at}," })
  }
}

// Writes one change or highlight, in up to three tags, and its comments.
fn Reader.add_mark(edit self, is_change: Bool) {
  start = @at
  var replacement = ""
  for _ in 0..=@rng.below(3) {
    original = @advance(@rng.below(3))
    typed = pick(edit @rng, typed_texts)
    replacement.add(typed)
    var spellings: List<Text> = ["\{~~{original}~>{typed}~~}", "\{++{typed}++}\{--{original}--}"]
    if original.is_empty() { spellings.push("\{++{typed}++}") }
    if typed.is_empty() { spellings.push("\{--{original}--}") }
    @add_tag(if is_change { pick(edit @rng, spellings) } else { "\{=={original}==}" })
  }

  passage = "\"start\":{start},\"end\":{@at},"
  replace = if is_change { "\"replace\":{json.quote(replacement)}," } else { "" }
  bare_size = @marked.size
  @add_thread(passage + replace, has_words: @rng.below(2) == 0)
  if @marked.size == bare_size { return }  // The next comment would be the mark's own.
  for _ in 0..@rng.below(5) - 2 { @add_thread(passage) }
}

fn Reader.mark_the_story(edit self) {
  @marked.add(pick(edit @rng, ["", "\u{feff}"]))
  loop {
    @add_loose_comments()

    // Changes and highlights take turns in a row, as two of a kind could be one mark.
    for turn in @rng.below(2)..@rng.below(4) { @add_mark(is_change: turn % 2 == 0) }
    rest = reading(@text[offsets_of(@text)[@at]..])
    if rest.is_empty() { break }

    // The last line breaks may be lost, but not half of one.
    is_whole = not @text[..offsets_of(@text)[@at]].ends_with("\r")
    if is_whole and rest.replace("\n", "").is_empty() and @rng.below(3) == 0 { return }
    @marked.add(@advance(1 + @rng.below(4)))
  }

  for _ in 0..@rng.below(3) {
    @marked.add(@line_end)
    if @rng.below(2) == 0 { @add_thread("") }
  }
}

fn accepted_alone(story: Story, found: [Mark]) -> Text {
  [Mark { kind: :suggestion(replacement), span, .. }] = found else panic("it's one suggestion")
  each_letter = unicode.graphemes(story.text).list()
  each_letter[..span.start].join("") + replacement + each_letter[span.end..].join("")
}

fn try_workshop(seed: Int) {
  var rng = random.new(seed), from_copies = List<Mark>(), from_json = List<Mark>()
  text = draw_story(edit rng)
  story = Story(pick(edit rng, ["", "\u{feff}"]) + text)
  for writer in ["Ana", "Luis"] {
    line_end = pick(edit rng, ["\n", "\r\n", "\r"])
    var reader = Reader { rng: random.new(rng.below(1 << 32)), text, line_end }
    reader.mark_the_story()
    file = "\{\"writer\":\"{writer}\",\"marks\":[{reader.written.join(",")}]}"
    from_copies.append(copies.read(story, "f", writer, reader.marked))
    from_json.append(json_marks.read(story, "f", file))
  }

  expect from_copies == from_json
  expect manuscript.write(story, merge.merge(story, from_copies))
    == manuscript.write(story, merge.merge(story, from_json))
}

test "the same marks give the same copy, from marked copies or from JSON" {
  for seed in 0..1500 { try_workshop(seed) }
}

test "the same marks give the same copy both ways, for any seed" (seed: u32) { try_workshop(seed) }

// JSON can't name such a place if the story spells the letter with one code point.
test "a change anywhere in a respelled copy does to the story what it did to the copy" {
  for seed in 0..3000 {
    var rng = random.new(seed)
    story = Story(draw_story(edit rng).replace("\r", ""))
    text = unicode.nfd(story.text).replace("\n", "\r\n")
    offsets = offsets_of(text)
    first = rng.below(offsets.size)
    (start, end) = (offsets[first], offsets[first + rng.below(offsets.size - first)])
    typed = pick(edit rng, typed_texts)
    marked = "{text[..start]}\{~~{text[start..end]}~>{typed}~~}{text[end..]}"
    found = copies.read(story, "f", "Ana", marked)
    accepted = accepted_alone(story, found)
    expect reading(accepted) == reading("{text[..start]}{typed}{text[end..]}")

    // A line end that's trimmed away stays as the story encodes it, and half of one is respelled if
    // it would fuse with the next.
    var head = text[..start].replace("\r\n", "\n")
    if typed.is_empty() and text[end..].starts_with("\r\n") { head = head.replace("\r", "\n") }
    wanted = head + typed + text[end..].replace("\r\n", "\n")
    if found[0].trimmed_from is none { expect unicode.nfc(accepted) == unicode.nfc(wanted) }
  }
}

test "an untracked edit is refused, unless the copy still reads as the story" {
  for seed in 0..3000 {
    var rng = random.new(seed)
    text = draw_story(edit rng)
    offsets = offsets_of(text)
    first = rng.below(offsets.size)
    (start, end) = (offsets[first], offsets[min(first + rng.below(3), offsets.size - 1)])
    typed = pick(edit rng, letters).repeat(rng.below(2))
    edited = "{text[..start]}{typed}{text[end..]}"
    if reading(edited).trim_end_chars("\n") == reading(text).trim_end_chars("\n") {
      expect copies.read(Story(text), "f", "Ana", edited).is_empty()
      continue
    }

    for marked in [edited, "{text[..start]}\{=={typed}==}{text[end..]}"] {
      expect copies.read(Story(text), "f", "Ana", marked) fails Problems { .. }
    }
  }
}

test "a change leaves the story with the lines of its reader's copy, however each spells them" {
  line_end = each("\n", "\r\n", "\r")
  for text in texts_of(["a", "\n", "\r"], 4) {
    story = Story("{text}.")
    hers = reading(story.text).replace("\n", line_end)
    for start in 0..hers.size {
      for end in start..hers.size {
        for typed in texts_of(["a", line_end], 3) {
          marked = "{hers[..start]}\{~~{hers[start..end]}~>{typed}~~}{hers[end..]}"
          expect reading(accepted_alone(story, copies.read(story, "f", "Ana", marked)))
            == reading("{hers[..start]}{typed}{hers[end..]}")
        }
      }
    }
  }
}

test "in JSON, each line break that's typed or left in the story is still one of its own" {
  for text in texts_of(["a", "\n", "\r"], 4) {
    story = Story(text)
    edges = offsets_of(text).filter(at => unicode.grapheme_start(text, at) == at)
    for index, start in edges {
      for end in edges[index..] {
        for typed in texts_of(["a", "\n", "\r"], 3) {
          fields = "\"start\":{start},\"end\":{end},\"replace\":{json.quote(typed)}"
          found = json_marks.read(story, "f", `{"writer":"Ana","marks":[{` + fields + "}]}")
          expect reading(accepted_alone(story, found))
            == reading(text[..start]) + reading(typed) + reading(text[end..])
        }
      }
    }
  }
}

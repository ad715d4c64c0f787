// Draws workshops for src/rules.tests. Each is a short story and its readers' marks.
import json
import random
import unicode
import ../helpers { edges_of, offsets_of, pick, reading, standard }

const letters: List<Text> = [
  "a",
  "a",
  "e",
  "e\u{301}",
  "é",
  " ",
  "\r\n",
  "👍🏽",
  "\u{301}",
  "\r",
  "\n",
]

const replacements: List<Text> = ["", "", "a", "e", "é", "e\u{301}", "aa", "\u{301}", "\r", "\n"]

// Half of the workshops also have these, in the story and in all that the readers write.
const signs: List<Text> =
  `{++ ++} {-- --} {~~ ~> ~~} {== ==} {>> <<} { } ++ -- == ~ > <`.words().map(sign => "{sign}")

// A passage in bytes of the story, and the JSON fields that name it. The whole story has none.
pub data Place { start: Int, end: Int, fields: Text }

// Replies as JSON, and the comments that they should become.
pub data Thread { written: Text, comments: List<Text> }

// A reader's mark. Each has a writer of its own.
pub data DrawnMark { writer: Text, place: Place, replacement: Text?, note: Text, thread: Thread }

pub data Workshop { text: Text, marks: List<DrawnMark> }

// Returns a few signs if the workshop has them.
fn scribble(edit rng: random.Rng, has_signs: Bool) -> Text {
  var text = ""
  for _ in 0..if has_signs { rng.below(3) } else { 0 } { text.add(pick(edit rng, signs)) }
  text
}

// Returns each stretch between two of the offsets that passes the test, in order.
fn stretches(text: Str, offsets: [Int], is_wanted: fn(Str) -> Bool) -> List<(Int, Int)> {
  var found = List<(Int, Int)>()
  for index, start in offsets {
    for end in offsets[index..] {
      if is_wanted(text[start..end]) { found.push((start, end)) }
    }
  }

  found
}

// The quote has the very bytes of each letter that the stretch splits. Its LF is a whole line end.
fn has_parts_of(quote: Str, text: Str, start: Int, end: Int) -> Bool {
  inner = edges_of(text).filter(edge => start <= edge <= end)
  quote.starts_with(text[start..inner.first() else end])
    and quote.ends_with(text[(inner.last() else start)..end])
    and not (text[..start].ends_with("\r") and text[start..].starts_with("\n"))
}

// The length is in code points, and is cut short where the story ends.
fn draw_place(edit rng: random.Rng, text: Str, length: Int? = none) -> Place {
  offsets = offsets_of(text)
  first = rng.below(offsets.size)
  last = min(first + (length else rng.below(min(offsets.size - first, 5))), offsets.size - 1)
  selected = text[offsets[first]..offsets[last]]
  if selected.is_empty() or rng.below(2) == 0 {
    fields = "\"start\":{first},\"end\":{last},"
    return Place { start: offsets[first], end: offsets[last], fields }
  }

  // Whole letters may be spelled in any way, but part of one has to be exact.
  whole = stretches(text, edges_of(text), each => standard(each) == standard(selected))
  (found, quote) = if whole.is_empty() {
    alike = stretches(text, offsets, each => standard(each) == standard(selected))
    (alike.filter(((start, end)) => has_parts_of(selected, text, start, end)), "{selected}")
  } else {
    spellings: List<Text> = [selected, standard(selected), unicode.nfd(selected)]
    (whole, pick(edit rng, spellings.filter(each => standard(each) == standard(selected))))
  }

  chosen = rng.below(found.size)
  occurrence = if found.size > 1 { "\"occurrence\":{chosen + 1}," } else { "" }
  (start, end) = found[chosen]
  Place { start, end, fields: "\"quote\":{json.quote(quote)},{occurrence}" }
}

// Each reply's text says where in the thread it belongs, as in "to W3.0.1".
fn draw_thread(edit rng: random.Rng, has_signs: Bool, parent: Str, depth: Int) -> Thread {
  var written = List<Text>(), comments = List<Text>()
  for number in 0..if depth > 3 { 0 } else { rng.below(3) } {
    writer = pick(edit rng, ["Eva", "Inés"]) + scribble(edit rng, has_signs)
    text = "to {parent}.{number}{pick(edit rng, ["", "\nand"])}{scribble(edit rng, has_signs)}"
    answers = draw_thread(edit rng, has_signs, "{parent}.{number}", depth + 1)
    written.push(
      "\{\"writer\":{json.quote(writer)},\"text\":{json.quote(text)},\"replies\":{answers.written}}"
    )
    comments += ["{"↳".repeat(depth)} {writer}: {text}"] + answers.comments
  }

  Thread { written: "[{written.join(",")}]", comments }
}

fn draw_mark(edit rng: random.Rng, text: Str, has_signs: Bool, writer: Str) -> DrawnMark {
  general = DrawnMark {
    writer,
    place: Place { start: text.size, end: text.size, fields: "" },
    replacement: none,
    note: "note" + scribble(edit rng, has_signs),
    thread: draw_thread(edit rng, has_signs, writer, 1),
  }

  if rng.below(12) == 0 { return general }
  comment = DrawnMark { ..general, place: draw_place(edit rng, text) }
  if rng.below(4) == 0 { return comment }
  typed = scribble(edit rng, has_signs) + pick(edit rng, replacements)
  note = pick(edit rng, [comment.note, comment.note, ""])
  DrawnMark { ..comment, replacement: typed + scribble(edit rng, has_signs), note }
}

// Returns one JSON file with all of the marks.
pub fn Workshop.file(self) -> Text { `{"marks":[` + @marks.map(as_json).join(",") + "]}" }

fn as_json(mark: DrawnMark) -> Text {
  replace = if mark.replacement is some(typed) { "\"replace\":{json.quote(typed)}," } else { "" }
  """
    \{"writer":"{mark.writer}",{mark.place.fields}{replace}
    "comment":{json.quote(mark.note)},"replies":{mark.thread.written}}
    """
}

// A story of a few letters, with marks of any kind anywhere in it.
pub fn draw_small(seed: Int, has_signs: Bool) -> Workshop {
  var rng = random.new(seed), text = ""
  for _ in 0..rng.below(10) {
    text.add(pick(edit rng, letters) + scribble(edit rng, has_signs))
  }

  var marks = List<DrawnMark>()
  for number in 0..rng.below(7) {
    marks.push(draw_mark(edit rng, text, has_signs, "W{number}"))
  }

  Workshop { text, marks }
}

// The story repeats a word, and most of its readers want it once less or once more, so they ask for
// the same edit in different places.
pub fn draw_stammer(seed: Int) -> Workshop {
  var rng = random.new(seed), word = "", text = pick(edit rng, letters)
  for _ in 0..=rng.below(3) { word.add(pick(edit rng, letters)) }
  for _ in 0..2 + rng.below(3) { text.add(pick(edit rng, [word, standard(word)])) }
  text.add(pick(edit rng, letters))

  var marks = List<DrawnMark>()
  times = if rng.below(2) == 0 { 0 } else { 2 }
  for number in 0..2 + rng.below(3) {
    var mark = draw_mark(edit rng, text, has_signs: false, writer: "W{number}")
    if rng.below(5) > 0 {
      mark.place = draw_place(edit rng, text, word.char_count())
      mark.replacement = text[mark.place.start..mark.place.end].repeat(times)
    }

    marks.push(mark)
  }

  Workshop { text, marks }
}

const words: List<Text> = ["no", "no", "té", "te\u{301}", "no,", "\u{301}", ""]
const gaps: List<Text> = [" ", " ", " ", "\t", "\n", "\r\n", "\r"]

// Each reader makes one of two small edits, and retypes some of the story on each side of it.
pub fn draw_retyping(seed: Int) -> Workshop {
  var rng = random.new(seed), parts = List<Text>()
  for _ in 0..5 { parts += [pick(edit rng, words), pick(edit rng, gaps)] }
  text = parts.join("")
  edits = List.filled_by(2, _ => {
    at = rng.below(parts.size - 1)
    (at, at + rng.below(3), pick(edit rng, words) + pick(edit rng, gaps).repeat(rng.below(2)))
  })

  var marks = List<DrawnMark>()
  for number in 0..3 {
    (from, to, typed) = edits[rng.below(edits.size)]
    (first, last) = (rng.below(from + 1), to + rng.below(parts.size - to + 1))
    (before, through) = (parts[..first].join(""), parts[..last].join(""))
    retyped = parts[first..from].join("") + typed + parts[to..last].join("")
    respelled = reading(retyped).replace("\n", pick(edit rng, ["\n", "\r\n", "\r"]))
    fields = "\"start\":{before.char_count()},\"end\":{through.char_count()},"
    marks.push(DrawnMark {
      ..draw_mark(edit rng, text, has_signs: false, writer: "W{number}"),
      place: Place { start: before.size, end: through.size, fields },
      replacement: pick(edit rng, [retyped, respelled]),
    })
  }

  Workshop { text, marks }
}

// The readers rewrite the end of the story, and mostly differ in its line breaks.
pub fn draw_ending(seed: Int) -> Workshop {
  var rng = random.new(seed), marks = List<DrawnMark>()
  text = pick(edit rng, ["", "a", "a\na"]) + draw_line_breaks(edit rng)
  for number in 0..3 {
    line = draw_line_breaks(edit rng) + pick(edit rng, ["a", "a", ""])
    marks.push(DrawnMark {
      ..draw_mark(edit rng, text, has_signs: false, writer: "W{number}"),
      place: draw_place(edit rng, text),
      replacement: line + draw_line_breaks(edit rng),
    })
  }

  Workshop { text, marks }
}

fn draw_line_breaks(edit rng: random.Rng) -> Text {
  List.filled_by(rng.below(3), _ => pick(edit rng, ["\n", "\n", "\r\n", "\r"])).join("")
}

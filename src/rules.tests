// Tries the rules in NOTES.md on generated workshops. It looks only at the text that goes in and
// comes out, and reads the copy with a parser of its own.
import json
import random
import unicode
import ./helpers { edges_of, offsets_of, pick, reading, standard }
import ./json_marks
import ./manuscript
import ./merge
import ./report
import ./story { Story }

const letters: List<Text> = [
  "a",
  "a",
  "e",
  "e\u{301}",
  "é",
  " ",
  "\r\n",
  "👍🏽",
  "\u{301}",
  "\r",
  "\n",
]

const line_ends = ascii_set("\r\n")
const replacements: List<Text> = ["", "", "a", "e", "é", "e\u{301}", "aa", "\u{301}", "\r", "\n"]

// Half of the workshops also have these, in the story and in all that the readers write.
const signs: List<Text> =
  `{++ ++} {-- --} {~~ ~> ~~} {== ==} {>> <<} { } ++ -- == ~ > <`.words().map(sign => "{sign}")

// A passage in bytes of the story, and the JSON fields that name it. The whole story has none.
data Place { start: Int, end: Int, fields: Text }

// Replies as JSON, and the comments that they should become.
data Thread { written: Text, comments: List<Text> }

// A reader's mark. Each has a writer of its own.
data Wish { writer: Text, place: Place, replacement: Text?, note: Text, thread: Thread }

// A highlight, a change or a point in the copy, in bytes of the story, and the comments after it.
data Spot { start: Int, end: Int, replacement: Text? = none, comments: List<Text> = [] }

// Returns a few signs if the workshop has them.
fn scribble(edit rng: random.Rng, has_signs: Bool) -> Text {
  var text = ""
  for _ in 0..if has_signs { rng.below(3) } else { 0 } { text.add(pick(edit rng, signs)) }
  text
}

// Returns each stretch between two of the offsets that passes the test, in order.
fn stretches(text: Str, offsets: [Int], is_wanted: fn(Str) -> Bool) -> List<(Int, Int)> {
  var found = List<(Int, Int)>()
  for index, start in offsets {
    for end in offsets[index..] {
      if is_wanted(text[start..end]) { found.push((start, end)) }
    }
  }

  found
}

// The quote has the very bytes of each letter that the stretch splits. Its LF is a whole line end.
fn has_parts_of(quote: Str, text: Str, start: Int, end: Int) -> Bool {
  inner = edges_of(text).filter(edge => start <= edge <= end)
  quote.starts_with(text[start..inner.first() else end])
    and quote.ends_with(text[(inner.last() else start)..end])
    and not (text[..start].ends_with("\r") and text[start..].starts_with("\n"))
}

// The length is in code points, and is cut short where the story ends.
fn draw_place(edit rng: random.Rng, text: Str, length: Int? = none) -> Place {
  offsets = offsets_of(text)
  first = rng.below(offsets.size)
  last = min(first + (length else rng.below(min(offsets.size - first, 5))), offsets.size - 1)
  selected = text[offsets[first]..offsets[last]]
  if selected.is_empty() or rng.below(2) == 0 {
    fields = "\"start\":{first},\"end\":{last},"
    return Place { start: offsets[first], end: offsets[last], fields }
  }

  // Whole letters may be spelled in any way, but part of one has to be exact.
  whole = stretches(text, edges_of(text), each => standard(each) == standard(selected))
  (found, quote) = if whole.is_empty() {
    alike = stretches(text, offsets, each => standard(each) == standard(selected))
    (alike.filter(((start, end)) => has_parts_of(selected, text, start, end)), "{selected}")
  } else {
    spellings: List<Text> = [selected, standard(selected), unicode.nfd(selected)]
    (whole, pick(edit rng, spellings.filter(each => standard(each) == standard(selected))))
  }

  chosen = rng.below(found.size)
  occurrence = if found.size > 1 { "\"occurrence\":{chosen + 1}," } else { "" }
  (start, end) = found[chosen]
  Place { start, end, fields: "\"quote\":{json.quote(quote)},{occurrence}" }
}

// Each reply's text says where in the thread it belongs, as in "to W3.0.1".
fn draw_thread(edit rng: random.Rng, has_signs: Bool, parent: Str, depth: Int) -> Thread {
  var written = List<Text>(), comments = List<Text>()
  for number in 0..if depth > 3 { 0 } else { rng.below(3) } {
    writer = pick(edit rng, ["Eva", "Inés"]) + scribble(edit rng, has_signs)
    text = "to {parent}.{number}{pick(edit rng, ["", "\nand"])}{scribble(edit rng, has_signs)}"
    answers = draw_thread(edit rng, has_signs, "{parent}.{number}", depth + 1)
    written.push(
      "\{\"writer\":{json.quote(writer)},\"text\":{json.quote(text)},\"replies\":{answers.written}}"
    )
    comments += ["{"↳".repeat(depth)} {writer}: {text}"] + answers.comments
  }

  Thread { written: "[{written.join(",")}]", comments }
}

fn draw_wish(edit rng: random.Rng, text: Str, has_signs: Bool, writer: Str) -> Wish {
  general = Wish {
    writer,
    place: Place { start: text.size, end: text.size, fields: "" },
    replacement: none,
    note: "note" + scribble(edit rng, has_signs),
    thread: draw_thread(edit rng, has_signs, writer, 1),
  }

  if rng.below(12) == 0 { return general }
  comment = Wish { ..general, place: draw_place(edit rng, text) }
  if rng.below(4) == 0 { return comment }
  typed = scribble(edit rng, has_signs) + pick(edit rng, replacements)
  note = pick(edit rng, [comment.note, comment.note, ""])
  Wish { ..comment, replacement: typed + scribble(edit rng, has_signs), note }
}

fn as_json(wish: Wish) -> Text {
  replace = if wish.replacement is some(typed) { "\"replace\":{json.quote(typed)}," } else { "" }
  """
    \{"writer":"{wish.writer}",{wish.place.fields}{replace}
    "comment":{json.quote(wish.note)},"replies":{wish.thread.written}}
    """
}

const tags = [(`{++`, "++}"), (`{--`, "--}"), (`{~~`, "~~}"), (`{==`, "==}"), (`{>>`, "<<}")]

fn has_sign(text: Str) -> Bool {
  text.contains("~>") or tags.any(tag => text.contains(tag.0) or text.contains(tag.1))
}

// Returns the text with every suggestion rejected, and what's marked in it.
fn parse(annotated: Str, edges: [Int]) -> (Text, List<Spot>) {
  var text = "", spots = List<Spot>(), rest = annotated
  while rest.bytes.decode_char(0) is some((character, size)) {
    (opener, closer) = tags.first_where(tag => rest.starts_with(tag.0)) else {
      text.push_char(character)
      rest = rest[size..]
      continue
    }

    (inside, some(after)) = rest[opener.size..].cut_text(closer) else panic("a tag isn't closed")
    rest = after
    expect edges.has(text.size)
    if opener == `{>>` {
      expect not has_sign(inside)
      if not inside.is_empty() { add_comment(edit spots, text.size, inside) }
      continue
    }

    (original, replacement): (Str, Str?) = match opener[1..] {
      "==" => (inside, none)
      "--" => (inside, "")
      "++" => ("", inside)
      else => inside.cut_text("~>")
    }

    expect not has_sign(original) and not has_sign(replacement else "")
    add_part(edit spots, Spot { start: text.size, end: text.size + original.size, replacement })
    text.add(original)
    expect edges.has(text.size)
  }

  (text, spots)
}

// Tags with no comment between them are parts of one highlight or change.
fn add_part(edit spots: List<Spot>, part: Spot) {
  if spots.last()?.comments.is_empty() != true {
    spots.push(part)
    return
  }

  edit spot = spots[spots.size - 1]
  expect spot.end == part.start and (spot.replacement is none) == (part.replacement is none)
  spot.end = part.end
  if spot.replacement is some(earlier) { spot.replacement = earlier + (part.replacement else "") }
}

// No workshop has a backslash of its own, so each one here is only there to break a sign.
fn add_comment(edit spots: List<Spot>, at: Int, comment: Str) {
  is_on_point = ["at this point", "inserting", "whole story"].any(each => comment.contains(each))
  last = spots.last()
  if last?.end != at or (is_on_point and last?.start != at) {
    spots.push(Spot { start: at, end: at })
  }

  spots[spots.size - 1].comments.push(comment.replace("\\", ""))
}

fn rewritten(text: Str, start: Int, end: Int, replacement: Str) -> Text {
  standard("{text[..start]}{replacement}{text[end..]}")
}

// If two line breaks would become one, the suggestion is on whole letters, and its own are spelled
// as the story's that they'd fuse with, or failing that as CR LF. A deletion leaves an LF.
fn Wish.with_lines_kept(self, text: Str) -> Wish {
  typed = @replacement else return self
  start = edges_of(text).last_where(edge => edge <= @place.start) else panic("0 is an edge")
  end = edges_of(text).first_where(edge => edge >= @place.end) else panic("the end is an edge")
  middle = "{text[start..@place.start]}{typed}{text[@place.end..end]}"
  if keeps_lines([text[..start], middle, text[end..]]) { return self }

  line_end = if keeps_lines([text[..start], middle]) { "\n" } else { "\r" }
  letters_typed = unicode.graphemes(middle).list()
  spellings = [line_end, "\r\n"].map(spelling => {
    letters_typed.map(each => if reading(each) == "\n" { "{spelling}" } else { "{each}" }).join("")
  })

  replacement = spellings.first_where(each => keeps_lines([text[..start], each, text[end..]]))
  Wish { ..self, place: Place { ..@place, start, end }, replacement: replacement else "\n" }
}

fn keeps_lines(parts: [Str]) -> Bool {
  reading(parts.join("")).count("\n") == parts.sum(part => reading(part).count("\n"))
}

// Line breaks at the very end don't tell two outcomes apart, unless nothing else was changed.
fn what_counts(text: Str, outcome: Str) -> Text {
  bare = outcome.trim_end_chars(line_ends)
  if bare == standard(text).trim_end_chars(line_ends) { outcome } else { bare }
}

// Returns the story as this reader wants it, or none if that's how it is already.
fn Wish.outcome(self, text: Str) -> Text? {
  wanted = rewritten(text, @place.start, @place.end, try @replacement)
  if wanted == rewritten(text, 0, 0, "") { none } else { wanted }
}

// Returns the fewest letters around a suggestion that are whole both before and after it's made.
fn whole_letters(text: Str, wish: Wish, edges: [Int]) -> (Int, Int) {
  typed = wish.replacement else panic("it's a suggestion")
  accepted = "{text[..wish.place.start]}{typed}{text[wish.place.end..]}"
  new_edges = edges_of(accepted)
  start = edges.last_where(edge => edge <= wish.place.start and new_edges.has(edge))
  end = edges.first_where(
    edge => edge >= wish.place.end and new_edges.has(edge + accepted.size - text.size)
  )
  (start else panic("0 is an edge"), end else panic("the end is an edge"))
}

// A gap that carries an accent stays with it.
fn words_and_gaps(text: Str) -> List<Text> {
  var found = List<Text>(), previous = " "
  for letter in unicode.graphemes(text) {
    if [" ", "\t", "\r", "\n"].any(gap => previous.ends_with(gap) or letter.starts_with(gap)) {
      found.push("")
    }

    found[found.size - 1].add(letter)
    previous = letter
  }

  found
}

// Counts the words and gaps that both begin with.
fn shared_count(ours: [Text], theirs: [Text]) -> Int {
  var count = 0
  while count < min(ours.size, theirs.size) and reading(ours[count]) == reading(theirs[count]) {
    count += 1
  }

  count
}

// Returns what's left of a suggestion once it's trimmed, or none if it changes nothing.
fn Wish.rewrite(self, text: Str) -> Rewrite? {
  asked = try @outcome(text)
  (from, to) = whole_letters(text, self, edges_of(text))
  ours = words_and_gaps(text[from..to])
  theirs = words_and_gaps("{text[from..@place.start]}{try @replacement}{text[@place.end..to]}")
  if ours.map(reading) == theirs.map(reading) {
    return Rewrite { writer: @writer, start: from, end: to, outcome: asked }
  }

  var head = shared_count(ours, theirs)
  var tail = shared_count(ours[head..].reversed(), theirs[head..].reversed())
  loop {
    start = from + ours[..head].join("").size
    end = to - ours.last_items(tail).join("").size
    left = theirs[head..theirs.size - tail].join("")

    // A line break is kept if two would otherwise become one letter.
    edges = edges_of("{text[..start]}{left}{text[end..]}")
    if head > 0 and not edges.has(start) {
      head -= 1
    } else if not edges.has(start + left.size) {
      tail -= 1
    } else {
      return Rewrite { writer: @writer, start, end, outcome: rewritten(text, start, end, left) }
    }
  }
}

// A suggestion that changes something, the letters that it's on and the story that it asks for.
data Rewrite { writer: Text, start: Int, end: Int, outcome: Text }

fn overlap(a: Rewrite, b: Rewrite) -> Bool {
  (a.start == b.start and a.end == b.end) or (a.start < b.end and b.start < a.end)
}

// Returns the rewrites in groups of those that leave the story reading the same, each in the order
// of their numbers.
fn groups_of(text: Str, wishes: [Wish]) -> List<List<Rewrite>> {
  var groups = Map<Text, List<Rewrite>>()
  for wish in wishes {
    rewrite = wish.with_lines_kept(text).rewrite(text) else continue
    groups.get_or_insert(what_counts(text, rewrite.outcome), []).push(rewrite)
  }

  groups.map((_, group) => group.sorted_by(each => (each.start, each.end, each.writer[..])))
}

// Returns the one change that covers the whole group, and does as the first of them asks.
fn covering(group: [Rewrite]) -> Rewrite {
  var all_of_it = group[0]
  for rewrite in group {
    all_of_it.start = min(all_of_it.start, rewrite.start)
    all_of_it.end = max(all_of_it.end, rewrite.end)
  }

  all_of_it
}

fn are_rivals(ours: [Rewrite], theirs: [Rewrite]) -> Bool {
  ours != theirs
    and (overlap(covering(ours), covering(theirs)) or ours.any(a => theirs.any(b => overlap(a, b))))
}

fn try_workshop(seed: Int, has_signs: Bool) {
  var rng = random.new(seed), text = ""
  for _ in 0..rng.below(10) {
    text.add(pick(edit rng, letters) + scribble(edit rng, has_signs))
  }

  var wishes = List<Wish>()
  for number in 0..rng.below(7) {
    wishes.push(draw_wish(edit rng, text, has_signs, "W{number}"))
  }

  expect_rules(text, wishes)
}

// The story repeats a word, and most of its readers want it once less or once more, so they ask for
// the same edit in different places.
fn try_stammer(seed: Int) {
  var rng = random.new(seed), word = "", text = pick(edit rng, letters)
  for _ in 0..=rng.below(3) { word.add(pick(edit rng, letters)) }
  for _ in 0..2 + rng.below(3) { text.add(pick(edit rng, [word, standard(word)])) }
  text.add(pick(edit rng, letters))

  var wishes = List<Wish>()
  times = if rng.below(2) == 0 { 0 } else { 2 }
  for number in 0..2 + rng.below(3) {
    var wish = draw_wish(edit rng, text, has_signs: false, writer: "W{number}")
    if rng.below(5) > 0 {
      wish.place = draw_place(edit rng, text, word.char_count())
      wish.replacement = text[wish.place.start..wish.place.end].repeat(times)
    }

    wishes.push(wish)
  }

  expect_rules(text, wishes)
}

const words: List<Text> = ["no", "no", "té", "te\u{301}", "no,", "\u{301}", ""]
const gaps: List<Text> = [" ", " ", " ", "\t", "\n", "\r\n", "\r"]

// Each reader makes one of two small edits, and retypes some of the story on each side of it.
fn try_retyping(seed: Int) {
  var rng = random.new(seed), parts = List<Text>()
  for _ in 0..5 { parts += [pick(edit rng, words), pick(edit rng, gaps)] }
  text = parts.join("")
  edits = List.filled_by(2, _ => {
    at = rng.below(parts.size - 1)
    (at, at + rng.below(3), pick(edit rng, words) + pick(edit rng, gaps).repeat(rng.below(2)))
  })

  var wishes = List<Wish>()
  for number in 0..3 {
    (from, to, typed) = edits[rng.below(edits.size)]
    (first, last) = (rng.below(from + 1), to + rng.below(parts.size - to + 1))
    (before, through) = (parts[..first].join(""), parts[..last].join(""))
    retyped = parts[first..from].join("") + typed + parts[to..last].join("")
    respelled = reading(retyped).replace("\n", pick(edit rng, ["\n", "\r\n", "\r"]))
    fields = "\"start\":{before.char_count()},\"end\":{through.char_count()},"
    wishes.push(Wish {
      ..draw_wish(edit rng, text, has_signs: false, writer: "W{number}"),
      place: Place { start: before.size, end: through.size, fields },
      replacement: pick(edit rng, [retyped, respelled]),
    })
  }

  expect_rules(text, wishes)
}

// The readers rewrite the end of the story, and mostly differ in its line breaks.
fn try_ending(seed: Int) {
  var rng = random.new(seed), wishes = List<Wish>()
  text = pick(edit rng, ["", "a", "a\na"]) + draw_line_breaks(edit rng)
  for number in 0..3 {
    line = draw_line_breaks(edit rng) + pick(edit rng, ["a", "a", ""])
    wishes.push(Wish {
      ..draw_wish(edit rng, text, has_signs: false, writer: "W{number}"),
      place: draw_place(edit rng, text),
      replacement: line + draw_line_breaks(edit rng),
    })
  }

  expect_rules(text, wishes)
}

fn draw_line_breaks(edit rng: random.Rng) -> Text {
  List.filled_by(rng.below(3), _ => pick(edit rng, ["\n", "\n", "\r\n", "\r"])).join("")
}

fn expect_rules(text: Str, wishes: [Wish]) {
  edges = edges_of(text)
  story = Story(text)
  file = `{"marks":[` + wishes.map(as_json).join(",") + "]}"
  merged = merge.merge(story, json_marks.read(story, "f", file))
  (rejected, spots) = parse(manuscript.write(story, merged), edges)
  expect rejected == text
  expect spots.all(spot => edges.has(spot.start) and edges.has(spot.end))
  expect spots.all(spot => not spot.comments.is_empty())

  // No two changes in the copy make the same edit.
  outcomes = spots.filter_map(spot => rewritten(text, spot.start, spot.end, try spot.replacement))
  expect Set.of(outcomes.map(each => what_counts(text, each))).size == outcomes.size

  paragraphs = report.write(story, merged).split_text("\n\n").map(each => "{each}")
  groups = groups_of(text, wishes)
  standing = groups.filter(group => not groups.any(other => are_rivals(group, other)))
  expect spots.count(spot => spot.replacement is not none) == standing.size
  for written in wishes {
    wish = written.with_lines_kept(text)
    selected = (written.place.start, written.place.end)
    (whole, left) = if wish.rewrite(text) is some(rewrite) {
      (whole_letters(text, wish, edges), (rewrite.start, rewrite.end))
    } else {
      (selected, selected)
    }

    // A trimmed suggestion's comment is a mark of its own, and takes the replies with it.
    var shown = marks_by(wish.writer, spots, paragraphs)
    is_split = left != whole and not wish.note.is_empty()
    expect shown.size == if is_split { 2 } else { 1 }
    expect_thread(written, shown[0])
    expect spots.sum(spot => spot.comments.sum(each => each.count(wish.writer)))
      == shown.sum(each => each.spots.size) + wish.thread.comments.size
    if is_split {
      comment = shown.remove(0)
      expect_pieces(text, comment, selected, is_widened: false)
      expect not ["  demoted", "  trimmed", "  joined"].any(each => comment.said.contains(each))
      expect not comment.heading.contains("suggests") and not shown[0].heading.contains(": note")
    }

    Numbered { spots: own, said, .. } = shown[0]
    group = groups.first_where(each => each.any(rewrite => rewrite.writer == wish.writer)) else []
    stands = standing.has(group)
    if stands { expect_change(text, wish, covering(group), own) }
    is_demoted = wish.replacement is not none and not stands
    if is_demoted { expect_alternative(text, wish, own) }

    expect_pieces(text, shown[0], left, is_widened: whole != selected)
    expect said.contains("  demoted") == is_demoted
    expect said.contains("  trimmed") == (left != whole)
    expect said.contains("  joined")
      == (group.first() is some(first) and first.writer != wish.writer)
  }
}

// One numbered mark in the copy: its first comment, its pieces and what the report says of it.
data Numbered { heading: Text, spots: List<Spot>, said: Text }

// A comment comes before a suggestion.
fn marks_by(writer: Str, spots: [Spot], paragraphs: [Text]) -> List<Numbered> {
  comments = spots.flat_map(spot => spot.comments)
  headings = comments.filter(each => each.starts_with("#") and each.contains(writer))
  headings.sorted_by(each => each.contains("suggests")).map(heading => {
    label = "{heading.cut(' ').0} {writer}"
    Numbered {
      heading,
      spots: spots.filter(spot => spot.comments.any(each => each.contains(label))),
      said: paragraphs.first_where(each => each.starts_with("{label} (f")) else "",
    }
  })
}

// The mark's pieces cover its passage, and the report says if they're wider or there are several.
fn expect_pieces(text: Str, mark: Numbered, passage: (Int, Int), is_widened: Bool) {
  own = mark.spots
  expect own[0].start <= passage.0 and passage.1 <= own[own.size - 1].end
  for index in 1..own.size { expect own[index - 1].end == own[index].start }
  expect mark.said.contains("  widened")
    == (is_widened or (own[0].start, own[own.size - 1].end) != passage)
  is_in_parts =
    own.any(spot => has_sign(text[spot.start..spot.end]) or has_sign(spot.replacement else ""))
  expect mark.said.contains("  divided") == (own.size > 1 or is_in_parts)
}

// The thread is there, and a comment's pieces cover all that the reader selected.
fn expect_thread(wish: Wish, mark: Numbered) {
  own = mark.spots
  comments = own.flat_map(spot => spot.comments)
  at = comments.find(mark.heading) else panic("it's on its own pieces")
  replies = wish.thread.comments
  expect comments[at + 1..].first_items(replies.size) == replies
  expect mark.heading.contains("on the whole story") == wish.place.fields.is_empty()
  if wish.note.is_empty() { return }
  expect mark.heading.ends_with(": {wish.note}")
  expect own[0].start <= wish.place.start and wish.place.end <= own[own.size - 1].end
}

// A suggestion that stands is one change, on just what its readers marked, that does as they asked.
fn expect_change(text: Str, wish: Wish, wanted: Rewrite, own: [Spot]) {
  [spot] = own else panic("a change was divided")
  expect spot.start == wanted.start and spot.end == wanted.end
  expect spot.comments.any(each => each.contains("{wish.writer} suggests this"))
  replacement = spot.replacement else panic("it isn't a change")
  expect rewritten(text, spot.start, spot.end, replacement) == wanted.outcome
  accepted = "{text[..spot.start]}{replacement}{text[spot.end..]}"
  expect_as_asked(text, wish, accepted, is_joined: wanted.writer != wish.writer)
}

// This is rule 9, which doesn't rely on the model of trimming. One that's joined with an
// earlier mark gets that one's line breaks at the very end.
fn expect_as_asked(text: Str, wish: Wish, accepted: Str, is_joined: Bool = false) {
  typed = wish.replacement else panic("it's a suggestion")
  asked = reading("{text[..wish.place.start]}{typed}{text[wish.place.end..]}")
  expect reading(accepted).trim_end_chars(line_ends) == asked.trim_end_chars(line_ends)
  expect is_joined or reading(accepted) == asked
}

// One that's demoted stays on what's left of it, and quotes a rewrite that does as its reader
// asked.
fn expect_alternative(text: Str, wish: Wish, own: [Spot]) {
  heading = own[0].comments.first_where(each => each.contains("{wish.writer} suggests ")) else ""
  Rewrite { start, end, outcome, .. } = wish.rewrite(text) else {
    expect heading.contains("suggests no change")
    return
  }

  expect own[0].start == start and own[own.size - 1].end == end
  expect own.all(spot => spot.replacement is none)

  quoted = heading.split_text("«").map(part => "{part.cut_text("»").0}")[1..]
  (original, replacement): (Str, Str) = if heading.contains("inserting") {
    ("", quoted[0])
  } else if heading.contains("deleting") {
    (quoted[0], "")
  } else {
    (quoted[0], quoted[1])
  }

  expect original == text[start..end] and rewritten(text, start, end, replacement) == outcome
  expect_as_asked(text, wish, "{text[..start]}{replacement}{text[end..]}")
}

test "the rules hold for many small workshops" {
  for seed in 0..3000 { try_workshop(seed, has_signs: false) }
}

test "and for those whose text looks like CriticMarkup" {
  for seed in 0..1500 { try_workshop(seed, has_signs: true) }
}

test "and for any other" (seed: u32, has_signs: Bool) { try_workshop(seed, has_signs) }

test "the rules hold where readers ask for one edit in different places" {
  for seed in 0..1500 { try_stammer(seed) }
}

test "the rules hold where readers retype the words around their edits" {
  for seed in 0..1500 { try_retyping(seed) }
}

test "the rules hold where readers rewrite the end of the story" {
  for seed in 0..1500 { try_ending(seed) }
}

// Tries the rules in NOTES.md on generated workshops. It looks only at the text that goes in and
// comes out, and reads the copy with a parser of its own.
import json
import random
import unicode
import ./manuscript
import ./marks
import ./merge
import ./report
import ./story { Story }

const letters: List<Text> = ["a", "a", "e", "e\u{301}", "é", " ", "\r\n", "👍🏽"]
const replacements: List<Text> = ["", "", "a", "e", "é", "e\u{301}", "aa"]

// Half of the workshops also have these, in the story and in all that the readers write.
const signs: List<Text> =
  `{++ ++} {-- --} {~~ ~> ~~} {== ==} {>> <<} { } ++ -- == ~ > <`.words().map(sign => "{sign}")

// A reader's mark, in bytes of the story. Each has a writer of its own.
data Wish { writer: Text, start: Int, end: Int, replacement: Text?, note: Text }

// A highlight, a change or a point in the copy, in bytes of the story, and the comments after it.
data Spot { start: Int, end: Int, replacement: Text? = none, comments: List<Text> = [] }

fn pick(edit rng: random.Rng, choices: [Text]) -> Text { choices[rng.below(choices.size)] }

// Returns a few signs if the workshop has them.
fn scribble(edit rng: random.Rng, has_signs: Bool) -> Text {
  var text = ""
  for _ in 0..if has_signs { rng.below(3) } else { 0 } { text.add(pick(edit rng, signs)) }
  text
}

fn as_json(text: Str, wish: Wish) -> Text {
  replace = if wish.replacement is some(typed) { `,"replace":` + json.quote(typed) } else { "" }
  """
    \{"writer":"{wish.writer}","comment":{json.quote(wish.note)},
    "start":{text[..wish.start].char_count()},"end":{text[..wish.end].char_count()}{replace},
    "replies":[\{"writer":"Eva","text":"to {wish.writer}"}]}
    """
}

const tags = [(`{++`, "++}"), (`{--`, "--}"), (`{~~`, "~~}"), (`{==`, "==}"), (`{>>`, "<<}")]

fn has_sign(text: Str) -> Bool {
  text.contains("~>") or tags.any(tag => text.contains(tag.0) or text.contains(tag.1))
}

// Returns the text with every suggestion rejected, and what's marked in it.
fn parse(annotated: Str, edges: [Int]) -> (Text, List<Spot>) {
  var text = "", spots = List<Spot>(), rest = annotated
  while rest.bytes.decode_char(0) is some((character, size)) {
    (opener, closer) = tags.first_where(tag => rest.starts_with(tag.0)) else {
      text.push_char(character)
      rest = rest[size..]
      continue
    }

    (inside, some(after)) = rest[opener.size..].cut_text(closer) else panic("a tag isn't closed")
    rest = after
    expect edges.has(text.size)
    if opener == `{>>` {
      expect not has_sign(inside)
      if not inside.is_empty() { add_comment(edit spots, text.size, inside) }
      continue
    }

    (original, replacement): (Str, Str?) = match opener[1..] {
      "==" => (inside, none)
      "--" => (inside, "")
      "++" => ("", inside)
      else => inside.cut_text("~>")
    }

    expect not has_sign(original) and not has_sign(replacement else "")
    add_part(edit spots, Spot { start: text.size, end: text.size + original.size, replacement })
    text.add(original)
    expect edges.has(text.size)
  }

  (text, spots)
}

// Tags with no comment between them are parts of one highlight or change.
fn add_part(edit spots: List<Spot>, part: Spot) {
  if spots.last()?.comments.is_empty() != true {
    spots.push(part)
    return
  }

  edit spot = spots[spots.size - 1]
  expect spot.end == part.start and (spot.replacement is none) == (part.replacement is none)
  spot.end = part.end
  if spot.replacement is some(earlier) { spot.replacement = earlier + (part.replacement else "") }
}

// No workshop has a backslash of its own, so each one here is only there to break a sign.
fn add_comment(edit spots: List<Spot>, at: Int, comment: Str) {
  is_on_point = comment.contains("at this point") or comment.contains("inserting")
  last = spots.last()
  if last?.end != at or (is_on_point and last?.start != at) {
    spots.push(Spot { start: at, end: at })
  }

  spots[spots.size - 1].comments.push(comment.replace("\\", ""))
}

fn rewritten(text: Str, start: Int, end: Int, replacement: Str) -> Text {
  unicode.nfc("{text[..start]}{replacement}{text[end..]}".replace("\r\n", "\n"))
}

// Returns the story as this reader wants it, or none if that's how it is already.
fn Wish.outcome(self, text: Str) -> Text? {
  wanted = rewritten(text, @start, @end, try @replacement)
  if wanted == rewritten(text, 0, 0, "") { none } else { wanted }
}

// Returns the letters that a suggestion changes. An accent that it leaves loose changes the letter
// before it too.
fn whole_letters(text: Str, wish: Wish, edges: [Int]) -> (Int, Int) {
  start = edges.last_where(edge => edge <= wish.start) else panic("0 is an edge")
  end = edges.first_where(edge => edge >= wish.end) else panic("the end is an edge")
  typed = wish.replacement else panic("it's a suggestion")
  (unicode.grapheme_start("{text[..wish.start]}{typed}{text[wish.end..end]}", start), end)
}

fn overlap(a: (Int, Int), b: (Int, Int)) -> Bool { a == b or (a.0 < b.1 and b.0 < a.1) }

fn has_rival(text: Str, edges: [Int], wishes: [Wish], wish: Wish) -> Bool {
  wishes.any(
    other => other.outcome(text) is some(theirs)
      and theirs != wish.outcome(text)
      and overlap(whole_letters(text, other, edges), whole_letters(text, wish, edges))
  )
}

fn try_workshop(seed: Int, has_signs: Bool) {
  var rng = random.new(seed), text = ""
  for _ in 0..rng.below(10) {
    text.add(pick(edit rng, letters) + scribble(edit rng, has_signs))
  }

  var edges: List<Int> = [0]
  for letter in unicode.graphemes(text) { edges.push(edges[edges.size - 1] + letter.size) }

  offsets = unicode.char_indices(text).map(((at, _)) => Int(at)) + [text.size]
  var wishes = List<Wish>()
  for number in 0..rng.below(7) {
    first = rng.below(offsets.size)
    last = first + rng.below(min(offsets.size - first, 5))
    replacement: Text? = if rng.below(3) == 0 {
      none
    } else {
      scribble(edit rng, has_signs) + pick(edit rng, replacements) + scribble(edit rng, has_signs)
    }

    wishes.push(Wish {
      writer: "W{number}",
      start: offsets[first],
      end: offsets[last],
      replacement,
      note: "note" + scribble(edit rng, has_signs),
    })
  }

  story = Story(text)
  file = `{"marks":[` + wishes.map(wish => as_json(text, wish)).join(",") + "]}"
  merged = merge.merge(story, marks.read(story, "f", file))
  (rejected, spots) = parse(manuscript.write(story, merged), edges)
  expect rejected == text
  expect spots.all(spot => edges.has(spot.start) and edges.has(spot.end))
  expect spots.all(spot => not spot.comments.is_empty())

  paragraphs = report.write(story, merged).split_text("\n\n").map(each => "{each}")
  for wish in wishes {
    own = spots.filter(spot => spot.comments.any(each => each.contains(wish.writer)))
    expect_thread(wish, own)
    is_demoted = expect_fair_fate(text, edges, wishes, wish, own[0])

    said = paragraphs.first_where(each => each.contains("{wish.writer} (f")) else ""
    expect said.contains("  widened")
      == (own[0].start != wish.start or own[own.size - 1].end != wish.end)
    is_in_parts =
      own.any(spot => has_sign(text[spot.start..spot.end]) or has_sign(spot.replacement else ""))
    expect said.contains("  divided") == (own.size > 1 or is_in_parts)
    expect said.contains("  demoted") == is_demoted
  }
}

// The thread is there once, and its pieces cover all that the reader selected.
fn expect_thread(wish: Wish, own: [Spot]) {
  comments = own.flat_map(spot => spot.comments)
  at = comments.find_where(each => each.starts_with("#") and each.contains(wish.writer)) else {
    panic("a comment was lost")
  }

  expect comments[at].ends_with(": {wish.note}") and comments[at + 1] == "↳ Eva: to {wish.writer}"
  expect comments.count(each => each.contains(wish.writer)) == own.size + 1
  expect own[0].start <= wish.start and wish.end <= own[own.size - 1].end
  for index in 1..own.size { expect own[index - 1].end == own[index].start }
}

// Returns true if the wish is a suggestion that became a comment.
fn expect_fair_fate(text: Str, edges: [Int], wishes: [Wish], wish: Wish, spot: Spot) -> Bool {
  outcome = wish.outcome(text) else return wish.replacement is not none
  if spot.comments.any(each => each.contains("{wish.writer} suggests this")) {
    expect not has_rival(text, edges, wishes, wish)
    expect rewritten(text, spot.start, spot.end, spot.replacement else panic("no change"))
      == outcome
    return false
  }

  expect wishes.any(ally => ally.outcome(text) == outcome and has_rival(text, edges, wishes, ally))
  true
}

test "the rules hold for many small workshops" {
  for seed in 0..3000 { try_workshop(seed, has_signs: false) }
}

test "and for those whose text looks like CriticMarkup" {
  for seed in 0..1500 { try_workshop(seed, has_signs: true) }
}

test "and for any other" (seed: u32, has_signs: Bool) { try_workshop(seed, has_signs) }

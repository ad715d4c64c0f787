// Reads a merged copy and its report for src/rules.tests. It shares nothing with the program, so
// that a slip there can't change both.

// A highlight, a change or a point in the copy, in bytes of the story, and the comments after it.
pub data Spot { start: Int, end: Int, replacement: Text? = none, comments: List<Text> = [] }

const tags = [(`{++`, "++}"), (`{--`, "--}"), (`{~~`, "~~}"), (`{==`, "==}"), (`{>>`, "<<}")]

pub fn has_sign(text: Str) -> Bool {
  text.contains("~>") or tags.any(tag => text.contains(tag.0) or text.contains(tag.1))
}

// Returns the text with every suggestion rejected, and what's marked in it.
pub fn parse(annotated: Str, edges: [Int]) -> (Text, List<Spot>) {
  var text = "", spots = List<Spot>(), rest = annotated
  while rest.bytes.decode_char(0) is some((character, size)) {
    (opener, closer) = tags.first_where(tag => rest.starts_with(tag.0)) else {
      text.push_char(character)
      rest = rest[size..]
      continue
    }

    (inside, some(after)) = rest[opener.size..].cut_text(closer) else panic("a tag isn't closed")
    rest = after
    expect edges.has(text.size)
    if opener == `{>>` {
      expect not has_sign(inside)
      if not inside.is_empty() { add_comment(edit spots, text.size, inside) }
      continue
    }

    (original, replacement): (Str, Str?) = match opener[1..] {
      "==" => (inside, none)
      "--" => (inside, "")
      "++" => ("", inside)
      else => inside.cut_text("~>")
    }

    expect not has_sign(original) and not has_sign(replacement else "")
    add_part(edit spots, Spot { start: text.size, end: text.size + original.size, replacement })
    text.add(original)
    expect edges.has(text.size)
  }

  (text, spots)
}

// Tags with no comment between them are parts of one highlight or change.
fn add_part(edit spots: List<Spot>, part: Spot) {
  if spots.last()?.comments.is_empty() != true {
    spots.push(part)
    return
  }

  edit spot = spots[spots.size - 1]
  expect spot.end == part.start and (spot.replacement is none) == (part.replacement is none)
  spot.end = part.end
  if spot.replacement is some(earlier) { spot.replacement = earlier + (part.replacement else "") }
}

// No workshop has a backslash of its own, so each one here is only there to break a sign.
fn add_comment(edit spots: List<Spot>, at: Int, comment: Str) {
  is_on_point = ["at this point", "inserting", "whole story"].any(each => comment.contains(each))
  last = spots.last()
  if last?.end != at or (is_on_point and last?.start != at) {
    spots.push(Spot { start: at, end: at })
  }

  spots[spots.size - 1].comments.push(comment.replace("\\", ""))
}

// One numbered mark in the copy: its first comment, its pieces and what the report says of it.
pub data Numbered { heading: Text, spots: List<Spot>, said: Text }

// A comment comes before a suggestion.
pub fn marks_by(writer: Str, spots: [Spot], paragraphs: [Text]) -> List<Numbered> {
  comments = spots.flat_map(spot => spot.comments)
  headings = comments.filter(each => each.starts_with("#") and each.contains(writer))
  headings.sorted_by(each => each.contains("suggests")).map(heading => {
    label = "{heading.cut(' ').0} {writer}"
    Numbered {
      heading,
      spots: spots.filter(spot => spot.comments.any(each => each.contains(label))),
      said: paragraphs.first_where(each => each.starts_with("{label} (f")) else "",
    }
  })
}

// Reads a merged copy and its report for src/rules.tests. It shares nothing with the program, so
// that a slip there can't change both.

// A highlight, a change or a point in the copy, in bytes of the story, and the comments after it.
pub data Spot { start: Int, end: Int, replacement: Text? = none, comments: List<Text> = [] }

const tags = [(`{++`, "++}"), (`{--`, "--}"), (`{~~`, "~~}"), (`{==`, "==}"), (`{>>`, "<<}")]

pub fn has_sign(text: Str) -> Bool {
  text.contains("~>") or tags.any(tag => text.contains(tag.0) or text.contains(tag.1))
}

pub data ParsedCopy {
  rejected: Text = "",  // This is the text with every suggestion rejected.
  spots: List<Spot> = [],
  tag_edges: List<Int> = [],   // Each tag starts and ends at these bytes of that text.
  tag_texts: List<Text> = [],  // These are all that's inside the tags.
}

pub fn parse(annotated: Str) -> ParsedCopy {
  var parsed = ParsedCopy {}, rest = annotated
  while rest.bytes.decode_char(0) is some((character, size)) {
    (opener, closer) = tags.first_where(tag => rest.starts_with(tag.0)) else {
      parsed.rejected.push_char(character)
      rest = rest[size..]
      continue
    }

    (inside, some(after)) = rest[opener.size..].cut_text(closer) else panic("a tag isn't closed")
    rest = after
    start = parsed.rejected.size
    parsed.tag_edges.push(start)
    if opener == `{>>` {
      parsed.tag_texts.push(inside)
      if not inside.is_empty() { add_comment(edit parsed.spots, start, inside) }
      continue
    }

    (original, replacement): (Str, Str?) = match opener[1..] {
      "==" => (inside, none)
      "--" => (inside, "")
      "++" => ("", inside)
      else => inside.cut_text("~>")
    }

    end = start + original.size
    add_part(edit parsed.spots, Spot { start, end, replacement })
    parsed.rejected.add(original)
    parsed.tag_edges.push(end)
    parsed.tag_texts += ["{original}", "{replacement else ""}"]
  }

  parsed
}

// Tags with no comment between them are parts of one highlight or change.
fn add_part(edit spots: List<Spot>, part: Spot) {
  if spots.last()?.comments.is_empty() != true {
    spots.push(part)
    return
  }

  edit spot = spots[spots.size - 1]
  expect spot.end == part.start and (spot.replacement is none) == (part.replacement is none)
  spot.end = part.end
  if spot.replacement is some(earlier) { spot.replacement = earlier + (part.replacement else "") }
}

// No workshop has a backslash of its own, so each one here is only there to break a sign.
fn add_comment(edit spots: List<Spot>, at: Int, comment: Str) {
  is_on_point = ["at this point", "inserting", "whole story"].any(each => comment.contains(each))
  last = spots.last()
  if last?.end != at or (is_on_point and last?.start != at) {
    spots.push(Spot { start: at, end: at })
  }

  spots[spots.size - 1].comments.push(comment.replace("\\", ""))
}

// One numbered mark in the copy: its first comment, its pieces and what the report says of it.
pub data Numbered { heading: Text, spots: List<Spot>, said: Text }

pub fn Numbered.start(self) -> Int { @spots[0].start }

pub fn Numbered.end(self) -> Int { @spots[@spots.size - 1].end }

// Returns the passage and the replacement that a demoted suggestion quotes.
pub fn Numbered.alternative(self) -> (Text, Text) {
  quoted = @heading.split_text("«").map(part => "{part.cut_text("»").0}")[1..]
  if @heading.contains("inserting") { return ("", quoted[0]) }
  if @heading.contains("deleting") { return (quoted[0], "") }
  (quoted[0], quoted[1])
}

// A comment comes before a suggestion.
pub fn marks_by(writer: Str, spots: [Spot], report: Str) -> List<Numbered> {
  paragraphs = report.split_text("\n\n").map(each => "{each}")
  comments = spots.flat_map(spot => spot.comments)
  headings = comments.filter(each => each.starts_with("#") and each.contains(writer))
  headings.sorted_by(each => each.contains("suggests")).map(heading => {
    label = "{heading.cut(' ').0} {writer}"
    Numbered {
      heading,
      spots: spots.filter(spot => spot.comments.any(each => each.contains(label))),
      said: paragraphs.first_where(each => each.starts_with("{label} (f")) else "",
    }
  })
}

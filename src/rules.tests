// Tries the rules in NOTES.md on generated workshops. It looks only at the text that goes in and
// comes out. The generators, the parser and the model are in src/testing/.
import ./helpers { edges_of, reading }
import ./json_marks
import ./manuscript
import ./merge
import ./report
import ./story { Story }
import ./testing/model {
  Rewrite, are_rivals, covering, groups_of, line_ends, rewritten, what_counts, whole_letters,
}
import ./testing/parser { Numbered, Spot, has_sign, marks_by, parse }
import ./testing/workshops { DrawnMark, Workshop }

fn expect_rules(workshop: Workshop) {
  Workshop { text, marks } = workshop
  edges = edges_of(text)
  story = Story(text)
  merged = merge.merge(story, json_marks.read(story, "f", workshop.file()))
  (rejected, spots) = parse(manuscript.write(story, merged), edges)
  expect rejected == text
  expect spots.all(spot => edges.has(spot.start) and edges.has(spot.end))
  expect spots.all(spot => not spot.comments.is_empty())

  // No two changes in the copy make the same edit.
  outcomes = spots.filter_map(spot => rewritten(text, spot.start, spot.end, try spot.replacement))
  expect Set.of(outcomes.map(each => what_counts(text, each))).size == outcomes.size

  paragraphs = report.write(story, merged).split_text("\n\n").map(each => "{each}")
  groups = groups_of(text, marks)
  standing = groups.filter(group => not groups.any(other => are_rivals(group, other)))
  expect spots.count(spot => spot.replacement is not none) == standing.size
  for written in marks {
    mark = model.with_lines_kept(text, written)
    selected = (written.place.start, written.place.end)
    (whole, left) = if model.rewrite_of(text, mark) is some(rewrite) {
      (whole_letters(text, mark, edges), (rewrite.start, rewrite.end))
    } else {
      (selected, selected)
    }

    // A trimmed suggestion's comment is a mark of its own, and takes the replies with it.
    var shown = marks_by(mark.writer, spots, paragraphs)
    is_split = left != whole and not mark.note.is_empty()
    expect shown.size == if is_split { 2 } else { 1 }
    expect_thread(written, shown[0])
    expect spots.sum(spot => spot.comments.sum(each => each.count(mark.writer)))
      == shown.sum(each => each.spots.size) + mark.thread.comments.size
    if is_split {
      comment = shown.remove(0)
      expect_pieces(text, comment, selected, is_widened: false)
      expect not ["  demoted", "  trimmed", "  joined"].any(each => comment.said.contains(each))
      expect not comment.heading.contains("suggests") and not shown[0].heading.contains(": note")
    }

    Numbered { spots: own, said, .. } = shown[0]
    group = groups.first_where(each => each.any(rewrite => rewrite.writer == mark.writer)) else []
    stands = standing.has(group)
    if stands { expect_change(text, mark, covering(group), own) }
    is_demoted = mark.replacement is not none and not stands
    if is_demoted { expect_alternative(text, mark, own) }

    expect_pieces(text, shown[0], left, is_widened: whole != selected)
    expect said.contains("  demoted") == is_demoted
    expect said.contains("  trimmed") == (left != whole)
    expect said.contains("  joined")
      == (group.first() is some(first) and first.writer != mark.writer)
  }
}

// The mark's pieces cover its passage, and the report says if they're wider or there are several.
fn expect_pieces(text: Str, shown: Numbered, passage: (Int, Int), is_widened: Bool) {
  own = shown.spots
  expect own[0].start <= passage.0 and passage.1 <= own[own.size - 1].end
  for index in 1..own.size { expect own[index - 1].end == own[index].start }
  expect shown.said.contains("  widened")
    == (is_widened or (own[0].start, own[own.size - 1].end) != passage)
  is_in_parts =
    own.any(spot => has_sign(text[spot.start..spot.end]) or has_sign(spot.replacement else ""))
  expect shown.said.contains("  divided") == (own.size > 1 or is_in_parts)
}

// The thread is there, and a comment's pieces cover all that the reader selected.
fn expect_thread(mark: DrawnMark, shown: Numbered) {
  own = shown.spots
  comments = own.flat_map(spot => spot.comments)
  at = comments.find(shown.heading) else panic("it's on its own pieces")
  replies = mark.thread.comments
  expect comments[at + 1..].first_items(replies.size) == replies
  expect shown.heading.contains("on the whole story") == mark.place.fields.is_empty()
  if mark.note.is_empty() { return }
  expect shown.heading.ends_with(": {mark.note}")
  expect own[0].start <= mark.place.start and mark.place.end <= own[own.size - 1].end
}

// A suggestion that stands is one change, on just what its readers marked, that does as they asked.
fn expect_change(text: Str, mark: DrawnMark, wanted: Rewrite, own: [Spot]) {
  [spot] = own else panic("a change was divided")
  expect spot.start == wanted.start and spot.end == wanted.end
  expect spot.comments.any(each => each.contains("{mark.writer} suggests this"))
  replacement = spot.replacement else panic("it isn't a change")
  expect rewritten(text, spot.start, spot.end, replacement) == wanted.outcome
  accepted = "{text[..spot.start]}{replacement}{text[spot.end..]}"
  expect_as_asked(text, mark, accepted, is_joined: wanted.writer != mark.writer)
}

// This is rule 9, which doesn't rely on the model of trimming. One that's joined with an
// earlier mark gets that one's line breaks at the very end.
fn expect_as_asked(text: Str, mark: DrawnMark, accepted: Str, is_joined: Bool = false) {
  typed = mark.replacement else panic("it's a suggestion")
  asked = reading("{text[..mark.place.start]}{typed}{text[mark.place.end..]}")
  expect reading(accepted).trim_end_chars(line_ends) == asked.trim_end_chars(line_ends)
  expect is_joined or reading(accepted) == asked
}

// One that's demoted stays on what's left of it, and quotes a rewrite that does as its reader
// asked.
fn expect_alternative(text: Str, mark: DrawnMark, own: [Spot]) {
  heading = own[0].comments.first_where(each => each.contains("{mark.writer} suggests ")) else ""
  Rewrite { start, end, outcome, .. } = model.rewrite_of(text, mark) else {
    expect heading.contains("suggests no change")
    return
  }

  expect own[0].start == start and own[own.size - 1].end == end
  expect own.all(spot => spot.replacement is none)

  quoted = heading.split_text("«").map(part => "{part.cut_text("»").0}")[1..]
  (original, replacement): (Str, Str) = if heading.contains("inserting") {
    ("", quoted[0])
  } else if heading.contains("deleting") {
    (quoted[0], "")
  } else {
    (quoted[0], quoted[1])
  }

  expect original == text[start..end] and rewritten(text, start, end, replacement) == outcome
  expect_as_asked(text, mark, "{text[..start]}{replacement}{text[end..]}")
}

test "the rules hold for many small workshops" {
  for seed in 0..3000 { expect_rules(workshops.draw_small(seed, has_signs: false)) }
}

test "the rules hold for workshops whose text looks like CriticMarkup" {
  for seed in 0..1500 { expect_rules(workshops.draw_small(seed, has_signs: true)) }
}

test "the rules hold for a small workshop from any seed" (seed: u32, has_signs: Bool) {
  expect_rules(workshops.draw_small(seed, has_signs))
}

test "the rules hold where readers ask for one edit in different places" {
  for seed in 0..1500 { expect_rules(workshops.draw_stammer(seed)) }
}

test "the rules hold where readers retype the words around their edits" {
  for seed in 0..1500 { expect_rules(workshops.draw_retyping(seed)) }
}

test "the rules hold where readers rewrite the end of the story" {
  for seed in 0..1500 { expect_rules(workshops.draw_ending(seed)) }
}

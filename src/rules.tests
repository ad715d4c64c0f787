// Tries the rules in NOTES.md on generated workshops. It looks only at the text that goes in and
// comes out. The generators, the parser and the model are in src/testing/.
import ./helpers { edges_of, reading }
import ./json_marks
import ./manuscript
import ./merge
import ./report
import ./story { Story }
import ./testing/model { Expected, line_ends, rewritten, what_counts }
import ./testing/parser { Numbered, ParsedCopy, has_sign }
import ./testing/workshops { Workshop }

// Rules 10, 11 and 13 are about marked copies too, and are tried in src/handed_in.tests. Rule 7 is
// tried in src/main.tests and test/. Rule 12 is in the model, which joins only what's left.
fn expect_rules(workshop: Workshop) {
  trial = run(workshop)
  expect_story_intact(trial)
  expect_no_overlap(trial)
  expect_comments_kept(trial)
  expect_letters_whole(trial)
  expect_no_favorite(trial)
  expect_report_complete(trial)
  expect_no_edit_twice(trial)
  expect_changes_as_asked(trial)
}

// A story, the copy that the program made of it, and each mark that was drawn.
data Trial { text: Text, parsed: ParsedCopy, marks: List<TriedMark> }

// What the model expects of a drawn mark, and the numbered marks that the program made of it.
data TriedMark { expected: Expected, shown: List<Numbered> }

// These two are one and the same, unless a suggestion was parted from its comment.
fn TriedMark.with_thread(self) -> Numbered { @shown[0] }
fn TriedMark.with_rewrite(self) -> Numbered { @shown[@shown.size - 1] }

fn run(workshop: Workshop) -> Trial {
  story = Story(workshop.text)
  merged = merge.merge(story, json_marks.read(story, "f", workshop.file()))
  parsed = parser.parse(manuscript.write(story, merged))
  summary = report.write(story, merged)
  marks = model.predict(workshop).map(expected => TriedMark {
    expected,
    shown: parser.marks_by(expected.drawn.writer, parsed.spots, summary),
  })

  Trial { text: workshop.text, parsed, marks }
}

// Rule 1.
fn expect_story_intact(trial: Trial) { expect trial.parsed.rejected == trial.text }

// Rule 2. Two tags could only be on one stretch if one began inside the other.
fn expect_no_overlap(trial: Trial) {
  expect not trial.parsed.tag_texts.any(text => has_sign(text))
}

// Rule 3.
fn expect_comments_kept(trial: Trial) {
  spots = trial.parsed.spots
  expect spots.all(spot => not spot.comments.is_empty())
  for mark in trial.marks {
    Expected { drawn, selected, left, .. } = mark.expected
    expect mark.shown.size == if mark.expected.is_parted() { 2 } else { 1 }
    expect_thread(mark)
    expect_covers(mark.with_rewrite(), left)
    if not drawn.note.is_empty() { expect_covers(mark.with_thread(), selected) }
    if mark.expected.is_parted() {
      expect not mark.with_thread().heading.contains("suggests")
      expect not mark.with_rewrite().heading.contains(": note")
    }

    // Nothing is written twice: the writer is named once for each piece and each reply.
    expect spots.sum(spot => spot.comments.sum(each => each.count(drawn.writer)))
      == mark.shown.sum(each => each.spots.size) + drawn.thread.comments.size
  }
}

fn expect_thread(mark: TriedMark) {
  (drawn, shown) = (mark.expected.drawn, mark.with_thread())
  comments = shown.spots.flat_map(spot => spot.comments)
  at = comments.find(shown.heading) else panic("it's on its own pieces")
  replies = drawn.thread.comments
  expect comments[at + 1..].first_items(replies.size) == replies
  expect shown.heading.contains("on the whole story") == drawn.place.fields.is_empty()
  expect drawn.note.is_empty() or shown.heading.ends_with(": {drawn.note}")
}

fn expect_covers(shown: Numbered, passage: (Int, Int)) {
  expect shown.start() <= passage.0 and passage.1 <= shown.end()
  for index in 1..shown.spots.size {
    expect shown.spots[index - 1].end == shown.spots[index].start
  }
}

// Rule 4.
fn expect_letters_whole(trial: Trial) {
  edges = edges_of(trial.text)
  expect trial.parsed.tag_edges.all(at => edges.has(at))
  expect trial.parsed.spots.all(spot => edges.has(spot.start) and edges.has(spot.end))
}

// Rule 5. Just the suggestions that have no rival stand.
fn expect_no_favorite(trial: Trial) {
  expect trial.parsed.spots.count(spot => spot.replacement is not none)
    == trial.marks.count(mark => mark.expected.change is not none and not mark.expected.is_joined)
  for mark in trial.marks {
    if mark.expected.change is not none { expect_change(trial.text, mark) }
    if mark.expected.is_demoted() { expect_alternative(trial.text, mark) }
  }
}

// One that stands is one change, on just what its readers marked.
fn expect_change(text: Str, mark: TriedMark) {
  wanted = mark.expected.change else panic("it stands")
  shown = mark.with_rewrite()
  [spot] = shown.spots else panic("a change was divided")
  expect spot.start == wanted.start and spot.end == wanted.end
  expect spot.comments.any(each => each.contains("{mark.expected.drawn.writer} suggests this"))
  replacement = spot.replacement else panic("it isn't a change")
  expect rewritten(text, spot.start, spot.end, replacement) == wanted.outcome
}

// One that's demoted stays on what's left of it, and quotes that.
fn expect_alternative(text: Str, mark: TriedMark) {
  shown = mark.with_rewrite()
  expect shown.spots[0].comments.has(shown.heading)
  expect shown.heading.contains("{mark.expected.drawn.writer} suggests ")
  wanted = mark.expected.rewrite else {
    expect shown.heading.contains("suggests no change")
    return
  }

  expect shown.start() == wanted.start and shown.end() == wanted.end
  expect shown.spots.all(spot => spot.replacement is none)
  (original, replacement) = shown.alternative()
  expect original == text[wanted.start..wanted.end]
  expect rewritten(text, wanted.start, wanted.end, replacement) == wanted.outcome
}

// Rule 6. The report also says nothing that didn't happen.
fn expect_report_complete(trial: Trial) {
  for mark in trial.marks {
    Expected { selected, whole, left, .. } = mark.expected
    shown = mark.with_rewrite()
    expect_pieces_reported(trial.text, shown, left, split_a_letter: whole != selected)
    expect shown.said.contains("  demoted") == mark.expected.is_demoted()
    expect shown.said.contains("  trimmed") == mark.expected.is_trimmed()
    expect shown.said.contains("  joined") == mark.expected.is_joined
    if mark.expected.is_parted() {
      comment = mark.with_thread()
      expect_pieces_reported(trial.text, comment, selected, split_a_letter: false)
      expect not ["  demoted", "  trimmed", "  joined"].any(each => comment.said.contains(each))
    }
  }
}

// The report says if a mark's pieces are wider than its passage, or if there are several.
fn expect_pieces_reported(text: Str, shown: Numbered, passage: (Int, Int), split_a_letter: Bool) {
  expect shown.said.contains("  widened")
    == (split_a_letter or (shown.start(), shown.end()) != passage)
  is_in_parts = shown.spots.any(
    spot => has_sign(text[spot.start..spot.end]) or has_sign(spot.replacement else "")
  )
  expect shown.said.contains("  divided") == (shown.spots.size > 1 or is_in_parts)
}

// Rule 8.
fn expect_no_edit_twice(trial: Trial) {
  outcomes = trial.parsed.spots.filter_map(
    spot => rewritten(trial.text, spot.start, spot.end, try spot.replacement)
  )
  expect Set.of(outcomes.map(each => what_counts(trial.text, each))).size == outcomes.size
}

// Rule 9, which doesn't rely on the model of trimming. It holds of a quoted alternative too.
fn expect_changes_as_asked(trial: Trial) {
  text = trial.text
  for mark in trial.marks {
    if mark.expected.rewrite is none { continue }
    place = mark.expected.respelled.place
    typed = mark.expected.respelled.replacement else panic("it's a suggestion")
    asked = reading("{text[..place.start]}{typed}{text[place.end..]}")

    shown = mark.with_rewrite()
    replacement = shown.spots[0].replacement else shown.alternative().1
    accepted = reading("{text[..shown.start()]}{replacement}{text[shown.end()..]}")
    expect accepted.trim_end_chars(line_ends) == asked.trim_end_chars(line_ends)

    // A change has the line breaks at the very end that its first mark asked for.
    expect accepted == asked or (mark.expected.is_joined and not mark.expected.is_demoted())
  }
}

test "the rules hold for many small workshops" {
  for seed in 0..3000 { expect_rules(workshops.draw_small(seed, has_signs: false)) }
}

test "the rules hold for workshops whose text looks like CriticMarkup" {
  for seed in 0..1500 { expect_rules(workshops.draw_small(seed, has_signs: true)) }
}

test "the rules hold for a small workshop from any seed" (seed: u32, has_signs: Bool) {
  expect_rules(workshops.draw_small(seed, has_signs))
}

test "the rules hold where readers ask for one edit in different places" {
  for seed in 0..1500 { expect_rules(workshops.draw_stammer(seed)) }
}

test "the rules hold where readers retype the words around their edits" {
  for seed in 0..1500 { expect_rules(workshops.draw_retyping(seed)) }
}

test "the rules hold where readers rewrite the end of the story" {
  for seed in 0..1500 { expect_rules(workshops.draw_ending(seed)) }
}

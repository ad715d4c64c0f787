// Says what had to be done to the readers' marks to fit them into one copy.
import printf
import unicode
import ./critic
import ./line_breaks
import ./manuscript { alternative }
import ./merge { Entry, Merged }
import ./span { Span }
import ./story { Story }

// A longer passage is quoted by its two ends.
const excerpt_letters = 60

table Action {
  widened
  divided
  demoted
  joined
  trimmed
}

data Finding { action: Action, detail: Text }

pub fn write(story: Story, merged: Merged) -> Text {
  proved require merged.fits(story)
  claim never panics

  parts = parts_of(merged)
  with_signs = parts_with_signs(story, merged)
  var body = "", counts = Map.of(Action.all, action => (action, 0))
  for index, entry in merged.entries {
    findings = findings_on(story, merged, entry, parts[index], with_signs)
    if findings.is_empty() { continue }
    marked = excerpt(story, entry.mark.trimmed_from else entry.mark.span)
    heading = "{merged.label(index)} ({entry.mark.source}) {marked}"
    body.add("\n{one_line(heading)}\n")
    for finding in findings {
      body.add("  {finding.action.name} {one_line(finding.detail)}\n")
    }

    for action in Action.all {
      if findings.any(finding => finding.action == action) { counts.increment(action) }
    }
  }

  totals = counts.map((action, count) => "{count} {action.name}").join(", ")
  "{merged.entries.size.with_noun("mark", "marks")}: {totals}\n{body}"
}

// Returns the spans of the pieces that each entry is on.
fn parts_of(merged: Merged) -> List<List<Span>> {
  proved require every piece in merged.pieces {
    every i in piece.anchors { i < merged.entries.size }
  }

  claim never panics
  claim result.size == merged.entries.size
  claim every piece in merged.pieces {
    every i in piece.anchors { result[i].has(piece.span) }
  }

  claim every i, spans in result {
    every span in spans {
      any piece in merged.pieces { piece.span == span and piece.anchors.has(i) }
    }
  }

  var parts = List.filled(merged.entries.size, List<Span>())
  for piece in merged.pieces {
    for index in piece.anchors { parts[index].push(piece.span) }
  }

  parts
}

// Many marks can share one long piece, as joined suggestions do, so each piece is searched once.
fn parts_with_signs(story: Story, merged: Merged) -> Set<Span> {
  proved require merged.fits(story)
  claim never panics
  claim every piece in merged.pieces {
    piece.anchors.is_empty() or result.has(piece.span) == holds_sign(story, merged, piece.span)
  }

  var found = Set<Span>()
  for piece in merged.pieces {
    invariant every span in found {
      span.end <= story.letter_count() and holds_sign(story, merged, span)
    }

    if not piece.anchors.is_empty() and holds_sign(story, merged, piece.span) {
      found.add(piece.span)
    }
  }

  found
}

spec fn lists(findings: [Finding], action: Action) -> Bool {
  any finding in findings { finding.action == action }
}

fn findings_on(
  story: Story,
  merged: Merged,
  entry: Entry,
  parts: [Span],
  with_signs: Set<Span>,
) -> List<Finding> {
  proved require merged.fits(story), merged.entries.has(entry)
  proved require every part in parts { part.end <= story.letter_count() }
  proved require every part in parts { with_signs.has(part) == holds_sign(story, merged, part) }
  claim never panics

  // All that was done to the anchor is found, and nothing that wasn't.
  claim lists(result, :widened) == (entry.mark.split_a_letter or entry.span != entry.mark.span)
  claim lists(result, :divided)
    == (parts.size > 1 or (parts.size == 1 and holds_sign(story, merged, parts[0])))
  claim lists(result, :demoted) == (entry.mark.kind is :suggestion(_) and entry.fate is not :change)
  claim lists(result, :joined) == (entry.same_as is not none)
  claim lists(result, :trimmed)
    == (entry.mark.kind is :suggestion(_) and entry.mark.trimmed_from is not none)

  var findings = List<Finding>()
  if entry.mark.split_a_letter {
    findings.push(Finding { action: :widened, detail: "to keep a letter whole" })
  }

  if entry.mark.kind is :suggestion(replacement) and entry.mark.trimmed_from is not none {
    left = alternative(short_passage(story, entry.mark.span), short_text(replacement))
    position = story.position(entry.mark.span.start)
    findings.push(Finding { action: :trimmed, detail: "to {left} at {position}" })
  }

  if entry.span != entry.mark.span {
    reason = if entry.fate is :change {
      "match an identical suggestion"
    } else {
      "take in a whole change"
    }

    findings.push(Finding { action: :widened, detail: "to {reason}: {excerpt(story, entry.span)}" })
  }

  if parts.size > 1 {
    listed = parts.map(part => excerpt(story, part)).join(", ")
    findings.push(Finding { action: :divided, detail: "into {parts.size} parts: {listed}" })
  }

  if parts.any(part => with_signs.has(part)) {
    findings.push(Finding { action: :divided, detail: "where its text looks like CriticMarkup" })
  }

  if demotion(entry) is some(reason) {
    findings.push(Finding { action: :demoted, detail: "to a comment, as {reason}" })
  }

  if entry.same_as is some(first) {
    findings.push(Finding { action: :joined, detail: "with {merged.label(first)}" })
  }

  findings
}

fn holds_sign(story: Story, merged: Merged, part: Span) -> Bool {
  proved require part.end <= story.letter_count()
  claim never panics

  critic.has_sign(story.passage(part))
    or (merged.changes.get(part) is some(replacement) and critic.has_sign(replacement))
}

fn demotion(entry: Entry) -> Text? {
  match entry.fate {
    :comment | :change => none
    :conflict(number) => "it's one of the alternatives in conflict {number}"
    :changes_nothing => "it changes nothing"
  }
}

fn excerpt(story: Story, span: Span) -> Text {
  proved require span.end <= story.letter_count()
  claim never panics

  "«{short_passage(story, span)}» at {story.position(span.start)}"
}

// Many marks can share one long passage, so this doesn't read the middle of it.
fn short_passage(story: Story, span: Span) -> Text {
  if span.size() <= excerpt_letters { return story.passage(span) }
  head = story.passage(Span { start: span.start, end: span.start + excerpt_letters / 2 })
  tail = story.passage(Span { start: span.end - excerpt_letters / 2, end: span.end })
  "{head}[…]{tail}"
}

fn short_text(text: Str) -> Text {
  letters = unicode.graphemes(text).list()
  if letters.size <= excerpt_letters { return text }
  head = letters.first_items(excerpt_letters / 2).join("")
  tail = letters.last_items(excerpt_letters / 2).join("")
  "{head}[…]{tail}"
}

// Readers' text mustn't add lines to the report, or control the terminal that shows it.
pub fn one_line(text: Str) -> Text {
  printf.replace_control_chars(line_breaks.respell(text, "¶").replace("\t", " "))
}

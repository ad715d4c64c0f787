// A slow, plain model of what becomes of each mark, for src/rules.tests. It shares nothing with the
// program, so that a slip there can't change both.
import unicode
import ../helpers { edges_of, reading, standard }
import ./workshops { DrawnMark, Place, Workshop }

pub const line_ends = ascii_set("\r\n")

// A suggestion that changes something, the letters that it's on and the story that it asks for.
pub data Rewrite { writer: Text, start: Int, end: Int, outcome: Text }

// What should become of one mark. Its passages are in bytes of the story.
pub data Expected {
  drawn: DrawnMark,
  respelled: DrawnMark,  // This is the same mark, with its line breaks kept apart.
  selected: (Int, Int),
  whole: (Int, Int),  // A suggestion that changes something is widened to these letters.
  left: (Int, Int),   // It's then trimmed to these.
  rewrite: Rewrite?,
  change: Rewrite?,  // If it stands, this is the one change for it and all that it's joined with.
  is_joined: Bool,   // The first of a group isn't.
}

pub fn Expected.is_trimmed(self) -> Bool { @left != @whole }

// A trimmed suggestion's comment is a mark of its own, and takes the replies with it.
pub fn Expected.is_parted(self) -> Bool { @is_trimmed() and not @drawn.note.is_empty() }

pub fn Expected.is_demoted(self) -> Bool { @drawn.replacement is not none and @change is none }

pub fn predict(workshop: Workshop) -> List<Expected> {
  text = workshop.text
  groups = groups_of(text, workshop.marks)
  standing = groups.filter(group => not groups.any(other => are_rivals(group, other)))
  workshop.marks.map(drawn => {
    respelled = with_lines_kept(text, drawn)
    rewrite = rewrite_of(text, respelled)
    selected = (drawn.place.start, drawn.place.end)
    group = groups.first_where(members => members.any(each => each.writer == drawn.writer)) else []
    Expected {
      drawn,
      respelled,
      selected,
      whole: if rewrite is none { selected } else { whole_letters(text, respelled) },
      left: if rewrite is some(left) { (left.start, left.end) } else { selected },
      rewrite,
      change: if standing.has(group) { covering(group) } else { none },
      is_joined: group.first() is some(first) and first.writer != drawn.writer,
    }
  })
}

pub fn rewritten(text: Str, start: Int, end: Int, replacement: Str) -> Text {
  standard("{text[..start]}{replacement}{text[end..]}")
}

// If two line breaks would become one, the suggestion is on whole letters, and its own are spelled
// as the story's that they'd fuse with, or failing that as CR LF. A deletion leaves an LF.
fn with_lines_kept(text: Str, mark: DrawnMark) -> DrawnMark {
  typed = mark.replacement else return mark
  start = edges_of(text).last_where(edge => edge <= mark.place.start) else panic("0 is an edge")
  end = edges_of(text).first_where(edge => edge >= mark.place.end) else panic("the end is an edge")
  middle = "{text[start..mark.place.start]}{typed}{text[mark.place.end..end]}"
  if keeps_lines([text[..start], middle, text[end..]]) { return mark }

  line_end = if keeps_lines([text[..start], middle]) { "\n" } else { "\r" }
  letters_typed = unicode.graphemes(middle).list()
  spellings = [line_end, "\r\n"].map(spelling => {
    letters_typed.map(each => if reading(each) == "\n" { "{spelling}" } else { "{each}" }).join("")
  })

  replacement = spellings.first_where(each => keeps_lines([text[..start], each, text[end..]]))
  DrawnMark {
    ..mark,
    place: Place { ..mark.place, start, end },
    replacement: replacement else "\n",
  }
}

fn keeps_lines(parts: [Str]) -> Bool {
  reading(parts.join("")).count("\n") == parts.sum(part => reading(part).count("\n"))
}

// Line breaks at the very end don't tell two outcomes apart, unless nothing else was changed.
pub fn what_counts(text: Str, outcome: Str) -> Text {
  bare = outcome.trim_end_chars(line_ends)
  if bare == standard(text).trim_end_chars(line_ends) { outcome } else { bare }
}

// Returns the story as this reader wants it, or none if that's how it is already.
fn outcome_of(text: Str, mark: DrawnMark) -> Text? {
  wanted = rewritten(text, mark.place.start, mark.place.end, try mark.replacement)
  if wanted == rewritten(text, 0, 0, "") { none } else { wanted }
}

// Returns the fewest letters around a suggestion that are whole both before and after it's made.
fn whole_letters(text: Str, mark: DrawnMark) -> (Int, Int) {
  typed = mark.replacement else panic("it's a suggestion")
  accepted = "{text[..mark.place.start]}{typed}{text[mark.place.end..]}"
  (edges, new_edges) = (edges_of(text), edges_of(accepted))
  start = edges.last_where(edge => edge <= mark.place.start and new_edges.has(edge))
  end = edges.first_where(
    edge => edge >= mark.place.end and new_edges.has(edge + accepted.size - text.size)
  )
  (start else panic("0 is an edge"), end else panic("the end is an edge"))
}

// A gap that carries an accent stays with it.
fn words_and_gaps(text: Str) -> List<Text> {
  var found = List<Text>(), previous = " "
  for letter in unicode.graphemes(text) {
    if [" ", "\t", "\r", "\n"].any(gap => previous.ends_with(gap) or letter.starts_with(gap)) {
      found.push("")
    }

    found[found.size - 1].add(letter)
    previous = letter
  }

  found
}

// Counts the words and gaps that both begin with.
fn shared_count(ours: [Text], theirs: [Text]) -> Int {
  var count = 0
  while count < min(ours.size, theirs.size) and reading(ours[count]) == reading(theirs[count]) {
    count += 1
  }

  count
}

// Returns what's left of a suggestion once it's trimmed, or none if it changes nothing.
fn rewrite_of(text: Str, mark: DrawnMark) -> Rewrite? {
  asked = try outcome_of(text, mark)
  (from, to) = whole_letters(text, mark)
  ours = words_and_gaps(text[from..to])
  theirs =
    words_and_gaps("{text[from..mark.place.start]}{try mark.replacement}{text[mark.place.end..to]}")
  if ours.map(reading) == theirs.map(reading) {
    return Rewrite { writer: mark.writer, start: from, end: to, outcome: asked }
  }

  var head = shared_count(ours, theirs)
  var tail = shared_count(ours[head..].reversed(), theirs[head..].reversed())
  loop {
    start = from + ours[..head].join("").size
    end = to - ours.last_items(tail).join("").size
    left = theirs[head..theirs.size - tail].join("")

    // A line break is kept if two would otherwise become one letter.
    edges = edges_of("{text[..start]}{left}{text[end..]}")
    if head > 0 and not edges.has(start) {
      head -= 1
    } else if not edges.has(start + left.size) {
      tail -= 1
    } else {
      return Rewrite { writer: mark.writer, start, end, outcome: rewritten(text, start, end, left) }
    }
  }
}

fn overlap(a: Rewrite, b: Rewrite) -> Bool {
  (a.start == b.start and a.end == b.end) or (a.start < b.end and b.start < a.end)
}

// Returns the rewrites in groups of those that leave the story reading the same, each in the order
// of their numbers.
fn groups_of(text: Str, marks: [DrawnMark]) -> List<List<Rewrite>> {
  var groups = Map<Text, List<Rewrite>>()
  for mark in marks {
    rewrite = rewrite_of(text, with_lines_kept(text, mark)) else continue
    groups.get_or_insert(what_counts(text, rewrite.outcome), []).push(rewrite)
  }

  groups.map((_, group) => group.sorted_by(each => (each.start, each.end, each.writer[..])))
}

// Returns the one change that covers the whole group, and does as the first of them asks.
fn covering(group: [Rewrite]) -> Rewrite {
  var all_of_it = group[0]
  for rewrite in group {
    all_of_it.start = min(all_of_it.start, rewrite.start)
    all_of_it.end = max(all_of_it.end, rewrite.end)
  }

  all_of_it
}

fn are_rivals(ours: [Rewrite], theirs: [Rewrite]) -> Bool {
  ours != theirs
    and (overlap(covering(ours), covering(theirs)) or ours.any(a => theirs.any(b => overlap(a, b))))
}

// Reads a file of readers' marks, and anchors each one in the story.
import json { Json }
import unicode
import ./line_breaks
import ./span { Span }
import ./story { Selection, Story, standard_spelling }
import ./trimming

pub type Writer = Text where not unicode.trim(it).is_empty(), "can't be blank"
type Quote = Text where not it.is_empty(), "can't be empty"
type Occurrence = Int where it >= 1

pub data Reply is Json { writer: Writer, text: Text, replies: List<Reply> = [] }

data MarksFile is Json { writer: Writer?, marks: List<WrittenMark> }

data WrittenMark is Json {
  writer: Writer?,
  quote: Quote?,
  occurrence: Occurrence?,
  start: Size?,
  end: Size?,
  replace: Text?,
  comment: Text = "",
  replies: List<Reply> = [],
}

pub type Kind =
  | comment
  | general_comment                // This is about the whole story, and is anchored at its end.
  | suggestion(replacement: Text)  // The replacement is for all of the mark's span.

pub data Mark {
  source: Text,  // This is for people, as in "ana.json, mark 2".
  writer: Writer,
  kind: Kind,
  span: Span,
  split_a_letter: Bool = false,  // If so, what the reader selected was widened to whole letters.
  trimmed_from: Span? = none,  // This is the span that a suggestion had before it lost some words.
  comment: Text = "",
  replies: List<Reply> = [],
}

pub spec fn are_in(story: Story, marks: [Mark]) -> Bool {
  every mark in marks { mark.is_in(story) }
}

pub spec fn Mark.is_in(self, story: Story) -> Bool {
  @span.end <= story.letter_count() and (@trimmed_from else @span).end <= story.letter_count()
}

// What becomes of one mark in a reader's file. A suggestion that's trimmed leaves its comment on
// all that was marked, so then there are two.
pub data Placed {
  mark: Mark,               // This has the comment and the replies.
  split_off: Mark? = none,  // This is the suggestion, if it has left its comment.
}

pub spec fn Placed.is_in(self, story: Story) -> Bool {
  @mark.is_in(story) and (@split_off else @mark).is_in(story)
}

// It has one suggestion, or none if it shouldn't, and all of it is by this writer.
pub spec fn Placed.is_by(self, writer: Writer?, has_suggestion: Bool) -> Bool {
  @mark.writer == writer
    and if @split_off is some(left) {
      has_suggestion
        and left.kind is :suggestion(_)
        and left.writer == writer
        and @mark.kind is :comment
    } else {
      (@mark.kind is :suggestion(_)) == has_suggestion
    }
}

pub fn flatten(take placed: List<Placed>) -> List<Mark> {
  claim result.size == (old placed).size + (old placed).count(each => each.split_off is not none)
  claim every each in old placed {
    result.has(each.mark) and result.has(each.split_off else each.mark)
  }

  claim every mark in result {
    any each in old placed { mark == each.mark or mark == each.split_off }
  }

  var marks = List<Mark>()
  for each in take placed {
    if take each.split_off is some(suggestion) { marks.push(suggestion) }
    marks.push(take each.mark)
  }

  marks
}

// One line for each thing that's wrong with a file.
pub data Problems { lines: List<Text> }

// Where each quote appears. Finding every "que" in a novel is too slow to repeat for each mark.
type Places = Map<Text, List<Selection>>

spec fn are_all_in(story: Story, places: Places) -> Bool {
  every _, found in places {
    every each in found { each.span.end <= story.letter_count() }
  }
}

type Problem { message: Text }

fn problem(message: Str) -> Problem { Problem { message } }

spec fn is_kept(placed: Placed, written: WrittenMark, file_writer: Writer?) -> Bool {
  placed.is_by(written.writer else file_writer, has_suggestion: written.replace is not none)
    and placed.mark.comment == written.comment
    and placed.mark.replies == written.replies
    and (placed.mark.kind is :general_comment) == (written.quote is none and written.start is none)
}

// Returns all of the file's marks, or fails. It never leaves one out.
pub fn read(story: Story, file_name: Str, contents: [u8]) -> List<Mark> {
  claim if succeeds { are_in(story, result) }
  claim if succeeds {
    json.decode_strict<MarksFile>(contents) returns decoded
      and anchor_all(story, file_name, decoded) returns placed
      and result == flatten(placed)
  }

  file = json.decode_strict<MarksFile>(contents) catch e {
    fail Problems { lines: ["{file_name}: {e}"] }
  }

  flatten(anchor_all(story, file_name, file))
}

fn anchor_all(story: Story, file_name: Str, file: MarksFile) -> List<Placed> {
  claim if succeeds {
    every each in result { each.is_in(story) }
  }

  claim if succeeds {
    result.size == file.marks.size
      and every i, written in file.marks { is_kept(result[i], written, file.writer) }
  }

  var placed = List<Placed>(), lines = List<Text>(), places: Places = Map()
  for index, written in file.marks {
    invariant are_all_in(story, places) and every each in placed { each.is_in(story) }
    invariant not lines.is_empty()
      or (placed.size == index
        and every i in 0..index { is_kept(placed[i], file.marks[i], file.writer) })

    source = "{file_name}, mark {index + 1}"
    anchored = anchor(story, edit places, written, file.writer, source) catch e {
      lines.push("{source}: {e.message}")
      continue
    }

    placed.push(anchored)
  }

  if not lines.is_empty() { fail Problems { lines } }
  placed
}

fn anchor(
  story: Story,
  edit places: Places,
  written: WrittenMark,
  file_writer: Writer?,
  source: Str,
) -> Placed {
  writer = written.writer else file_writer else fail problem(`it has no "writer"`)
  end = story.letter_count()
  general = Mark {
    source,
    writer,
    kind: :general_comment,
    span: Span { start: end, end },
    comment: written.comment,
    replies: written.replies,
  }

  selection = select(story, edit places, written) else {
    if written.replace is not none {
      fail problem(`"replace" needs a "quote", or "start" and "end"`)
    }

    if written.comment.is_empty() { fail problem(`it has no passage and no "comment"`) }
    return Placed { mark: general }
  }

  on_selection(story, general, selection, written.replace)
}

// Moves a comment on the whole story to what its reader selected. With a replacement for that, it
// becomes a suggestion, on just the words that it changes.
pub fn on_selection(
  story: Story,
  general: Mark,
  selection: Selection,
  replacement: Text?,
) -> Placed {
  claim result.is_by(general.writer, has_suggestion: replacement is not none)
    and result.mark.comment == general.comment
    and result.mark.replies == general.replies
  claim result.mark.kind is not :general_comment
  claim if general.trimmed_from is none and selection.span.end <= story.letter_count() {
    result.is_in(story)
  }

  // A comment is on all that its reader marked.
  claim general.comment.is_empty() or result.mark.span.holds(selection.span)

  comment = Mark {
    ..general,
    kind: :comment,
    span: selection.span,
    split_a_letter: selection.splits_a_letter(),
  }

  typed = replacement else return Placed { mark: comment }
  asked = line_breaks.keep_apart(story, selection.span, selection.before + typed + selection.after)
  suggestion = trim(story, suggest(story, comment, asked))
  if suggestion.trimmed_from is none or general.comment.is_empty() {
    return Placed { mark: suggestion }
  }

  Placed { mark: comment, split_off: Mark { ..suggestion, comment: "", replies: [] } }
}

fn trim(story: Story, mark: Mark) -> Mark {
  claim result.trimmed_from == if result.span == mark.span { mark.trimmed_from } else { mark.span }
  claim if mark.kind is :suggestion(asked) {
    result.kind is :suggestion(left)
      and trimming.loses_only_shared_ends(story, mark.span, Story(asked), result.span, left)
  }

  :suggestion(typed) = mark.kind else return mark
  (span, replacement) = trimming.trim(story, mark.span, typed)
  if span == mark.span { return mark }
  Mark { ..mark, kind: :suggestion(replacement), span, trimmed_from: mark.span }
}

// A loose accent after the passage would land on the replacement, and one at the start of the
// replacement would land on the letter before it. The suggestion takes in what it would change so.
fn suggest(story: Story, mark: Mark, typed: Str) -> Mark {
  // However it's widened, it makes just the change that was typed.
  claim result.span.holds(mark.span)
  claim result.kind is :suggestion(text)
    and story.rewritten(result.span, text) == story.rewritten(mark.span, typed)

  before = Span { start: max(mark.span.start - 1, 0), end: mark.span.start }
  after = Span { start: mark.span.end, end: min(mark.span.end + 1, story.letter_count()) }
  var span = mark.span, replacement = "{typed}"
  if share_a_letter("{story.passage(before)}{replacement}", story.passage(after)) {
    span = span.hull(after)
    replacement.add(story.passage(after))
  }

  if share_a_letter(story.passage(before), replacement) {
    span = span.hull(before)
    replacement.insert(0, story.passage(before))
  }

  Mark {
    ..mark,
    kind: :suggestion(replacement),
    span,
    split_a_letter: mark.split_a_letter or span != mark.span,
  }
}

fn share_a_letter(left: Str, right: Str) -> Bool {
  unicode.grapheme_start("{left}{right}", left.size) != left.size
}

// Returns none if the mark names no passage.
fn select(story: Story, edit places: Places, written: WrittenMark) -> Selection? {
  if written.occurrence is not none and (written.quote is none or written.start is not none) {
    fail problem(`"occurrence" goes with a "quote" that has no "start"`)
  }

  match (written.start, written.end) {
    (some(start), some(end)) => select_by_offsets(story, start, end, written.quote)
    (none, none) => {
      quote = try written.quote
      choose(places.get_or_insert_by(quote, () => story.find(quote)), quote, written.occurrence)
    }
    else => fail problem(`"start" and "end" go together`)
  }
}

fn select_by_offsets(story: Story, start: Size, end: Size, quote: Quote?) -> Selection {
  if start > end { fail problem(`"start" is after "end"`) }
  if end > story.character_count() {
    fail problem("\"end\" is {end}, but the story ends at {story.character_count()}")
  }

  selection = story.select(start, end)
  letters = story.passage(selection.span)
  selected = letters[selection.before.size..letters.size - selection.after.size]
  if quote is some(expected) and standard_spelling(expected) != standard_spelling(selected) {
    fail problem("from {start} to {end} the story has «{selected}», and not «{expected}»")
  }

  selection
}

fn choose(found: [Selection], quote: Quote, occurrence: Occurrence?) -> Selection {
  if found.is_empty() { fail problem("«{quote}» isn't in the story") }
  appears = "«{quote}» appears {found.size.with_noun("time", "times")}"
  if occurrence is some(number) {
    return found.get(number - 1) else fail problem("{appears}, so it has no occurrence {number}")
  }

  if found.size > 1 { fail problem("{appears}, so say which with \"occurrence\"") }
  found[0]
}

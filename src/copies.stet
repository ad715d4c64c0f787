// Reads a reader's own copy of the story, which they've marked in CriticMarkup.
import unicode
import ./alignment { Alignment, Difference }
import ./critic { Fault, Token }
import ./line_breaks { is_line_break, line_after }
import ./marks { Mark, Problems, Writer, are_in }
import ./placing { Placed, Remark }
import ./report { one_line }
import ./rows { Note }
import ./span { Span }
import ./story { Story, byte_order_mark }

// A difference is shown with the whole words that fit in this much on each side of it.
const context_bytes = 40

// Returns the file's name without its folders or its ending, or none if it isn't a marked copy.
pub fn reader_of(file_name: Str) -> Str? {
  (stem, some(ending)) = file_name.cut_last('.') else return none
  if ending.lower_ascii() is not "md" | "txt" { return none }
  stem.cut_last('/').1 else stem
}

// Returns all of the copy's marks, or fails. It never leaves one out.
pub fn read(story: Story, file_name: Str, reader: Str, marked: Str) -> List<Mark> {
  claim if succeeds {
    are_in(story, result) and every mark in result { mark.writer == reader }
  }

  writer = Writer.of(reader)
    else fail Problems { lines: ["{file_name}: the file's name leaves a blank writer"] }

  read_tags(story, file_name, writer, marked) catch e {
    fail Problems { lines: ["{file_name}, line {line_after(marked[..e.at])}: {e.message}"] }
  }
}

// Fails with the copy's first fault, which `read` then puts in words for its reader.
fn read_tags(story: Story, file_name: Str, writer: Writer, marked: Str) -> List<Mark> {
  tokens = critic.scan(marked)
  notes = rows.gather(tokens)
  rejected = tokens.map(token => token.original).join("")
  placed = place_all(
    story,
    alignment.align(story, rejected),
    file_name,
    writer,
    notes,
  ) catch difference {
    fail Fault {
      at: byte_in_file(tokens, difference.byte) else marked.size,
      message: describe(story, rejected, difference),
    }
  }

  placing.flatten(placed)
}

spec fn is_kept(placed: Placed, note: Note, writer: Writer) -> Bool {
  mark = placed.with_thread()
  placed.is_by(writer)
    and placed.has_kinds_for(is_suggestion: note.form is :change(_))
    and mark.comment == note.comment
    and (if mark.kind is :general_comment { note.form is :loose })
}

fn place_all(
  story: Story,
  aligned: Alignment,
  file_name: Str,
  writer: Writer,
  notes: [Note],
) -> List<Placed> {
  proved require aligned.fits(story)
  claim if succeeds {
    every each in result { each.is_in(story) }
  }

  claim if succeeds {
    result.size == notes.size and every i, note in notes { is_kept(result[i], note, writer) }
  }

  last_line_end = end_of_last_line(story)
  var placed = List<Placed>()
  for index, note in notes {
    invariant placed.size == index and every each in placed { each.is_in(story) }

    remark = Remark {
      source: "{file_name}, mark {index + 1}",
      writer,
      comment: note.comment,
      replies: note.thread.nested(),
    }

    if note.form is :loose and aligned.is_past(story, note.start, last_line_end) {
      placed.push(placing.on_whole_story(story, remark))
    } else if note.form is :change(typed) {
      selection = aligned.select_for_change(story, note.start, note.end)
      placed.push(placing.on_selection(story, remark, selection, typed))
    } else {
      selection = aligned.select(story, note.start, note.end)
      placed.push(placing.on_selection(story, remark, selection, none))
    }
  }

  placed
}

// Returns where the last line that isn't blank ends, before its line break.
fn end_of_last_line(story: Story) -> Size {
  var end = story.letter_count()
  for index in reverse 0..story.letter_count() {
    letter = story.letter(index)
    if not unicode.trim(letter).is_empty() { break }
    if is_line_break(letter) { end = index }
  }

  end
}

// Finds a byte of the text that's left once the tokens are rejected. Returns none at its end.
fn byte_in_file(tokens: [Token], byte: Size) -> Size? {
  var remaining = byte
  for token in tokens {
    if remaining < token.original.size { return token.at + remaining }
    remaining -= token.original.size
  }

  none
}

fn describe(story: Story, rejected: Str, difference: Difference) -> Text {
  in_copy = words_around(rejected, difference.byte)
  in_story = words_around(story.text, story.passage(Span { start: 0, end: difference.letter }).size)
  position = story.position(difference.letter)
  "«{in_copy}» differs from the story, which has «{in_story}» at {position}"
}

fn words_around(text: Str, at: Size) -> Text {
  before = text[..at].last_bytes(context_bytes)
  after = text[at..].first_bytes(context_bytes)
  head = if before.size < at { "…{before.cut(' ').1 else before}" } else { "{before}" }
  tail = if at + after.size < text.size { "{after.cut_last(' ').0}…" } else { "{after}" }
  one_line("{head.trim_prefix(byte_order_mark)}{tail}")
}

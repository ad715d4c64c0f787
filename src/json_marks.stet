// Reads a JSON file of readers' marks, and finds the passage that each one names.
import json { Json }
import ./marks { Mark, Problems, Reply, Writer, are_in }
import ./placing { Placed, Remark }
import ./story { Selection, Story, standard_spelling }

type Quote = Text where not it.is_empty(), "can't be empty"
type Occurrence = Int where it >= 1

data MarksFile is Json { writer: Writer?, marks: List<WrittenMark> }

data WrittenMark is Json {
  writer: Writer?,
  quote: Quote?,
  occurrence: Occurrence?,
  start: Size?,
  end: Size?,
  replace: Text?,
  comment: Text = "",
  replies: List<Reply> = [],
}

// Where each quote appears. Finding every "que" in a novel is too slow to repeat for each mark.
type Places = Map<Text, List<Selection>>

spec fn are_all_in(story: Story, places: Places) -> Bool {
  every _, found in places {
    every each in found { each.span.end <= story.letter_count() }
  }
}

type Problem { message: Text }

fn problem(message: Str) -> Problem { Problem { message } }

spec fn is_kept(placed: Placed, written: WrittenMark, file_writer: Writer?) -> Bool {
  mark = placed.with_thread()
  placed.is_by(written.writer else file_writer)
    and placed.has_kinds_for(is_suggestion: written.replace is not none)
    and mark.comment == written.comment
    and mark.replies == written.replies
    and (mark.kind is :general_comment) == (written.quote is none and written.start is none)
}

// Returns all of the file's marks, or fails. It never leaves one out.
pub fn read(story: Story, file_name: Str, contents: [u8]) -> List<Mark> {
  claim if succeeds { are_in(story, result) }
  claim if succeeds {
    json.decode_strict<MarksFile>(contents) returns decoded
      and anchor_all(story, file_name, decoded) returns placed
      and result == placing.flatten(placed)
  }

  file = json.decode_strict<MarksFile>(contents) catch e {
    fail Problems { lines: ["{file_name}: {e}"] }
  }

  placing.flatten(anchor_all(story, file_name, file))
}

fn anchor_all(story: Story, file_name: Str, file: MarksFile) -> List<Placed> {
  claim if succeeds {
    every each in result { each.is_in(story) }
  }

  claim if succeeds {
    result.size == file.marks.size
      and every i, written in file.marks { is_kept(result[i], written, file.writer) }
  }

  var placed = List<Placed>(), lines = List<Text>(), places: Places = Map()
  for index, written in file.marks {
    invariant are_all_in(story, places) and every each in placed { each.is_in(story) }
    invariant not lines.is_empty()
      or (placed.size == index
        and every i in 0..index { is_kept(placed[i], file.marks[i], file.writer) })

    source = "{file_name}, mark {index + 1}"
    anchored = anchor(story, edit places, written, file.writer, source) catch e {
      lines.push("{source}: {e.message}")
      continue
    }

    placed.push(anchored)
  }

  if not lines.is_empty() { fail Problems { lines } }
  placed
}

fn anchor(
  story: Story,
  edit places: Places,
  written: WrittenMark,
  file_writer: Writer?,
  source: Str,
) -> Placed {
  writer = written.writer else file_writer else fail problem(`it has no "writer"`)
  remark = Remark { source, writer, comment: written.comment, replies: written.replies }
  selection = select(story, edit places, written) else {
    if written.replace is not none {
      fail problem(`"replace" needs a "quote", or "start" and "end"`)
    }

    if written.comment.is_empty() { fail problem(`it has no passage and no "comment"`) }
    return placing.on_whole_story(story, remark)
  }

  placing.on_selection(story, remark, selection, written.replace)
}

// Returns none if the mark names no passage.
fn select(story: Story, edit places: Places, written: WrittenMark) -> Selection? {
  if written.occurrence is not none and (written.quote is none or written.start is not none) {
    fail problem(`"occurrence" goes with a "quote" that has no "start"`)
  }

  match (written.start, written.end) {
    (some(start), some(end)) => select_by_offsets(story, start, end, written.quote)
    (none, none) => {
      quote = try written.quote
      choose(places.get_or_insert_by(quote, () => story.find(quote)), quote, written.occurrence)
    }
    else => fail problem(`"start" and "end" go together`)
  }
}

fn select_by_offsets(story: Story, start: Size, end: Size, quote: Quote?) -> Selection {
  if start > end { fail problem(`"start" is after "end"`) }
  if end > story.character_count() {
    fail problem("\"end\" is {end}, but the story ends at {story.character_count()}")
  }

  selection = story.select(start, end)
  letters = story.passage(selection.span)
  selected = letters[selection.before.size..letters.size - selection.after.size]
  if quote is some(expected) and standard_spelling(expected) != standard_spelling(selected) {
    fail problem("from {start} to {end} the story has «{selected}», and not «{expected}»")
  }

  selection
}

fn choose(found: [Selection], quote: Quote, occurrence: Occurrence?) -> Selection {
  if found.is_empty() { fail problem("«{quote}» isn't in the story") }
  appears = "«{quote}» appears {found.size.with_noun("time", "times")}"
  if occurrence is some(number) {
    return found.get(number - 1) else fail problem("{appears}, so it has no occurrence {number}")
  }

  if found.size > 1 { fail problem("{appears}, so say which with \"occurrence\"") }
  found[0]
}

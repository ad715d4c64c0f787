// Places a reader's mark in the story, once either kind of file has said what they selected.
import unicode
import ./fusing
import ./marks { Kind, Mark, Reply, Writer, are_in }
import ./span { Span }
import ./story { Selection, Story }
import ./trimming

// Who made a mark and what they said, wherever it's to go.
pub data Remark { source: Text, writer: Writer, comment: Text, replies: List<Reply> }

fn Remark.mark(self, kind: Kind, span: Span) -> Mark {
  Mark { source: @source, writer: @writer, kind, span, comment: @comment, replies: @replies }
}

// What becomes of one mark in a reader's file.
pub type Placed =
  | whole(Mark)
  | parted(comment: Mark, suggestion: Mark)  // It was trimmed, and its comment stayed as marked.

pub fn on_whole_story(story: Story, remark: Remark) -> Placed {
  end = story.letter_count()
  :whole(remark.mark(:general_comment, Span { start: end, end }))
}

// With a replacement, the mark is a suggestion, on just the words that it changes.
pub fn on_selection(
  story: Story,
  remark: Remark,
  selection: Selection,
  replacement: Text?,
) -> Placed {
  claim result.is_by(remark.writer), result.has_kinds_for(is_suggestion: replacement is not none)
  claim result.with_thread().comment == remark.comment
    and result.with_thread().replies == remark.replies
  claim result.with_thread().kind is not :general_comment
  claim if selection.span.end <= story.letter_count() { result.is_in(story) }

  // A comment is on all that its reader marked.
  claim remark.comment.is_empty() or result.with_thread().span.holds(selection.span)

  var comment = remark.mark(:comment, selection.span)
  comment.split_a_letter = selection.splits_a_letter()
  typed = replacement else return :whole(comment)
  asked = fusing.keep_apart(story, selection.span, selection.before + typed + selection.after)
  suggestion = trim_suggestion(story, suggest(story, comment, asked))
  if suggestion.trimmed_from is none or remark.comment.is_empty() { return :whole(suggestion) }

  :parted(comment, Mark { ..suggestion, comment: "", replies: [] })
}

fn trim_suggestion(story: Story, mark: Mark) -> Mark {
  claim result.trimmed_from == if result.span == mark.span { mark.trimmed_from } else { mark.span }
  claim if mark.kind is :suggestion(asked) {
    result.kind is :suggestion(left)
      and trimming.loses_only_shared_ends(story, mark.span, Story(asked), result.span, left)
  }

  :suggestion(typed) = mark.kind else return mark
  (span, replacement) = trimming.trim(story, mark.span, typed)
  if span == mark.span { return mark }
  Mark { ..mark, kind: :suggestion(replacement), span, trimmed_from: mark.span }
}

// A loose accent after the passage would land on the replacement, and one at the start of the
// replacement would land on the letter before it. The suggestion takes in what it would change so.
fn suggest(story: Story, mark: Mark, typed: Str) -> Mark {
  // However it's widened, it makes just the change that was typed.
  claim result.span.holds(mark.span)
  claim result.kind is :suggestion(text)
    and story.rewritten(result.span, text) == story.rewritten(mark.span, typed)

  before = Span { start: max(mark.span.start - 1, 0), end: mark.span.start }
  after = Span { start: mark.span.end, end: min(mark.span.end + 1, story.letter_count()) }
  var span = mark.span, replacement = "{typed}"
  if share_a_letter("{story.passage(before)}{replacement}", story.passage(after)) {
    span = span.hull(after)
    replacement.add(story.passage(after))
  }

  if share_a_letter(story.passage(before), replacement) {
    span = span.hull(before)
    replacement.insert(0, story.passage(before))
  }

  Mark {
    ..mark,
    kind: :suggestion(replacement),
    span,
    split_a_letter: mark.split_a_letter or span != mark.span,
  }
}

fn share_a_letter(left: Str, right: Str) -> Bool {
  unicode.grapheme_start("{left}{right}", left.size) != left.size
}

pub fn flatten(take placed: List<Placed>) -> List<Mark> {
  claim result == (old placed).flat_map(each => each.marks())

  var marks = List<Mark>()
  for each in take placed {
    match take each {
      :whole(mark) => marks.push(mark)
      :parted(comment, suggestion) => {
        marks.push(suggestion)
        marks.push(comment)
      }
    }
  }

  marks
}

// The rest is what the claims above mean, and those of the modules that read the files.

spec fn Placed.marks(self) -> [Mark] {
  match self {
    :whole(mark) => [mark]
    :parted(comment, suggestion) => [suggestion, comment]
  }
}

// The one of its marks that has the reader's comment and its replies.
pub spec fn Placed.with_thread(self) -> Mark {
  match self {
    :whole(mark) => mark
    :parted(comment, _) => comment
  }
}

pub spec fn Placed.is_in(self, story: Story) -> Bool { are_in(story, @marks()) }

pub spec fn Placed.is_by(self, writer: Writer?) -> Bool {
  every mark in @marks() { mark.writer == writer }
}

// A reader's suggestion gives exactly one suggestion, and any other mark gives none.
pub spec fn Placed.has_kinds_for(self, is_suggestion: Bool) -> Bool {
  match self {
    :whole(mark) => (mark.kind is :suggestion(_)) == is_suggestion
    :parted(comment, suggestion) =>
      is_suggestion and comment.kind is :comment and suggestion.kind is :suggestion(_)
  }
}

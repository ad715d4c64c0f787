// What a reader's mark is, whichever kind of file it came in.
import json { Json }
import unicode
import ./span { Span }
import ./story { Story }

pub type Writer = Text where not unicode.trim(it).is_empty(), "can't be blank"

pub data Reply is Json { writer: Writer, text: Text, replies: List<Reply> = [] }

pub type Kind =
  | comment
  | general_comment                // This is about the whole story, and is anchored at its end.
  | suggestion(replacement: Text)  // The replacement is for all of the mark's span.

pub data Mark {
  source: Text,  // This is for people, as in "ana.json, mark 2".
  writer: Writer,
  kind: Kind,
  span: Span,
  split_a_letter: Bool = false,  // If so, what the reader selected was widened to whole letters.
  trimmed_from: Span? = none,  // This is the span that a suggestion had before it lost some words.
  comment: Text = "",
  replies: List<Reply> = [],
}

pub spec fn are_in(story: Story, marks: [Mark]) -> Bool {
  every mark in marks { mark.is_in(story) }
}

pub spec fn Mark.is_in(self, story: Story) -> Bool {
  @span.end <= story.letter_count() and (@trimmed_from else @span).end <= story.letter_count()
}

// One line for each thing that's wrong with a reader's file.
pub data Problems { lines: List<Text> }

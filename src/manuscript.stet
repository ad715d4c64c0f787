// Writes the one annotated copy.
import ./critic
import ./layout { Piece }
import ./marks { Reply }
import ./merge { Entry, Merged }
import ./story { Story }

pub fn write(story: Story, merged: Merged) -> Text {
  claim critic.reject_all(result) == story.text

  var manuscript = ""
  for piece in merged.pieces {
    manuscript.add(marked_passage(story, merged, piece))
    for comment in comments_on(story, merged, piece) { manuscript.add(critic.comment(comment)) }
  }

  rejected = critic.reject_all(manuscript) catch _ { panic("the copy's markup is malformed") }
  if rejected != story.text {
    panic("rejecting the suggestions wouldn't give back the story")
  }

  manuscript
}

fn marked_passage(story: Story, merged: Merged, piece: Piece) -> Text {
  passage = story.passage(piece.span)
  if merged.changes.get(piece.span) is some(replacement) {
    critic.change(passage, replacement)
  } else if piece.anchors.is_empty() {
    critic.plain(passage)
  } else {
    critic.highlight(passage)
  }
}

// A thread is written once, on the first piece of its anchor, and later pieces point back to it.
// Those who suggested a change come first, next to the change.
fn comments_on(story: Story, merged: Merged, piece: Piece) -> List<Text> {
  var comments = List<Text>(), continued = List<Text>()
  for index in piece.anchors.sorted_by(each => merged.entries[each].fate is not :change) {
    entry = merged.entries[index]
    if entry.span.start < piece.span.start {
      continued.push(merged.label(index))
      continue
    }

    heading = "{merged.label(index)}{description(story, entry)}"
    comments.push(
      if entry.mark.comment.is_empty() { heading } else { "{heading}: {entry.mark.comment}" }
    )
    add_replies(edit comments, entry.mark.replies, 1)
  }

  if not continued.is_empty() { comments.push("continues {continued.join(", ")}") }
  comments
}

// A comment with no highlight of its own says so, or it would seem to be on the one before it.
fn description(story: Story, entry: Entry) -> Text {
  place = if entry.span.is_point() { ", at this point" } else { "" }
  match entry.mark.kind {
    :general_comment => ", on the whole story"
    :comment => place
    :suggestion(replacement) => {
      quoted = alternative(story.passage(entry.mark.span), replacement)
      match entry.fate {
        :change => " suggests this"
        :conflict(number) => " suggests {quoted} (conflict {number})"
        :changes_nothing => " suggests no change{place}"
        :comment => panic("a suggestion's fate says why it's a comment")
      }
    }
  }
}

fn alternative(original: Str, replacement: Str) -> Text {
  if original.is_empty() { return "inserting «{replacement}»" }
  if replacement.is_empty() { return "deleting «{original}»" }
  "«{original}» → «{replacement}»"
}

fn add_replies(edit comments: List<Text>, replies: [Reply], depth: Int) {
  for reply in replies {
    comments.push("{"↳".repeat(depth)} {reply.writer}: {reply.text}")
    add_replies(edit comments, reply.replies, depth + 1)
  }
}

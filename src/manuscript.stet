// Writes the one annotated copy.
part proofs/manuscript

import ./critic
import ./layout { Piece }
import ./marks { Mark, Reply }
import ./markup { is_braced, reads_as }
import ./merge { Entry, Merged }
import ./span { Span }
import ./story { Story }

pub fn write(story: Story, merged: Merged) -> Text {
  proved require layout.tiles(merged.pieces.map(piece => piece.span), story.letter_count())
  proved require layout.keep_plain_text_whole(merged.pieces)
  proved require merged.fits(story)

  // Rejecting every suggestion gives back the story, and accepting them makes just the changes.
  claim critic.reject_all(result) == story.text
  claim reads_as(result, story.text, changed(story, merged.changes, merged.pieces))

  // Each piece is there, with its comments.
  claim every piece in merged.pieces { result.bytes.contains(marked_piece(story, merged, piece)) }

  // Only replies recurse. JSON's depth is limited, and in a marked copy 20,000 levels take 600 MB.
  claim never panics except ["deep recursion"]

  var manuscript = ""
  for done, piece in merged.pieces {
    invariant reads_as(
      manuscript,
      story.text.bytes[
        ..if done == 0 { 0 } else { story.byte_at(merged.pieces[done - 1].span.end) }
      ],
      changed(story, merged.changes, merged.pieces[..done]),
    )
    invariant manuscript.is_empty()
      or manuscript.ends_with("}")
      or (done > 0 and merged.pieces[done - 1].anchors.is_empty())
    invariant every i in 0..done {
      manuscript.bytes.contains(marked_piece(story, merged, merged.pieces[i]))
    }

    marked = marked_piece(story, merged, piece)
    proof markup.joins(manuscript, marked)
    manuscript.add(marked)
  }

  manuscript
}

fn marked_piece(story: Story, merged: Merged, piece: Piece) -> Text {
  claim reads_as(result, original(story, piece.span), accepted(story, merged.changes, piece.span))
  claim piece.anchors.is_empty() or (is_braced(result) and not result.is_empty())
  claim every comment in comments_on(story, merged, piece) {
    result.bytes.contains(critic.comment(comment))
  }

  var marked = marked_passage(story, merged, piece)
  for done, comment in comments_on(story, merged, piece) {
    invariant reads_as(
      marked,
      original(story, piece.span),
      accepted(story, merged.changes, piece.span),
    )
    invariant (piece.anchors.is_empty() or is_braced(marked))
      and (done == 0 or not marked.is_empty())

    tag = critic.comment(comment)
    proof markup.joins(marked, tag)
    marked.add(tag)
  }

  marked
}

fn marked_passage(story: Story, merged: Merged, piece: Piece) -> Text {
  passage = story.passage(piece.span)
  if merged.changes.get(piece.span) is some(replacement) {
    critic.change(passage, replacement)
  } else if piece.anchors.is_empty() {
    critic.plain(passage)
  } else {
    critic.highlight(passage)
  }
}

// A thread is written once, on the first piece of its anchor, and later pieces point back to it.
// Those who suggested a change come first, next to the change.
fn comments_on(story: Story, merged: Merged, piece: Piece) -> List<Text> {
  claim result.is_empty() == piece.anchors.is_empty()
  claim every index in piece.anchors {
    index < merged.entries.size
      and (merged.entries[index].span.start < piece.span.start
        or has_thread(result, merged.entries[index].mark, index))
  }

  var comments = List<Text>(), continued = List<Text>()
  in_order = piece.anchors.sorted_by(each => merged.entries[each].fate is not :change)
  for done, index in in_order {
    invariant (comments.is_empty() and continued.is_empty()) == (done == 0)
    invariant every each in in_order[..done] {
      each < merged.entries.size
        and (merged.entries[each].span.start < piece.span.start
          or has_thread(comments, merged.entries[each].mark, each))
    }

    if merged.entries[index].span.start < piece.span.start {
      continued.push(merged.label(index))
    } else {
      thread = thread_of(story, merged, index)
      proof threads_stay(comments, thread)
      comments.append(thread)
    }
  }

  if not continued.is_empty() {
    pointer = "continues {continued.join(", ")}"
    proof threads_stay(comments, [pointer])
    comments.push(pointer)
  }

  comments
}

fn thread_of(story: Story, merged: Merged, index: Size) -> List<Text> {
  claim index < merged.entries.size and is_thread(result, merged.entries[index].mark, index)

  entry = merged.entries[index]
  heading = "{merged.label(index)}{description(story, entry)}"
  var comments: List<Text> = [
    if entry.mark.comment.is_empty() { heading } else { "{heading}: {entry.mark.comment}" },
  ]
  add_replies(edit comments, entry.mark.replies, 1)
  comments
}

// A comment with no highlight of its own says so, or it would seem to be on the one before it.
fn description(story: Story, entry: Entry) -> Text {
  place = if entry.span.is_point() { ", at this point" } else { "" }
  match entry.mark.kind {
    :general_comment => ", on the whole story"
    :comment => place
    :suggestion(replacement) => {
      quoted = alternative(story.passage(entry.mark.span), replacement)
      match entry.fate {
        :change => " suggests this"
        :conflict(number) => " suggests {quoted} (conflict {number})"
        :changes_nothing => " suggests no change{place}"
        :comment => panic("a suggestion's fate says why it's a comment")
      }
    }
  }
}

pub fn alternative(original: Str, replacement: Str) -> Text {
  if original.is_empty() { return "inserting «{replacement}»" }
  if replacement.is_empty() { return "deleting «{original}»" }
  "«{original}» → «{replacement}»"
}

fn add_replies(edit comments: List<Text>, replies: [Reply], depth: Int) {
  claim comments.map(each => each.bytes)
    == (old comments).map(each => each.bytes) + reply_lines(replies, depth)

  for done, reply in replies {
    invariant comments.map(each => each.bytes)
      == (old comments).map(each => each.bytes) + reply_lines(replies[..done], depth)

    comments.push("{"↳".repeat(depth)} {reply.writer}: {reply.text}")
    add_replies(edit comments, reply.replies, depth + 1)
  }
}

// The rest is what the claims above mean.

spec fn original(story: Story, span: Span) -> [u8] {
  story.text.bytes[story.byte_at(span.start)..story.byte_at(span.end)]
}

spec fn accepted(story: Story, changes: Map<Span, Text>, span: Span) -> [u8] {
  if changes.get(span) is some(replacement) { replacement.bytes } else { original(story, span) }
}

spec fn changed(story: Story, changes: Map<Span, Text>, pieces: [Piece]) -> [u8] {
  pieces.flat_map(piece => accepted(story, changes, piece.span))
}

// Each reply, under its writer's name, and then the replies to it.
spec fn reply_lines(replies: [Reply], depth: Int) -> [[u8]] {
  last = replies.last() else return []
  line =
    "↳".bytes.repeat(max(depth, 0)) + " ".bytes + last.writer.bytes + ": ".bytes + last.text.bytes
  reply_lines(replies[..replies.size - 1], depth) + [line] + reply_lines(last.replies, depth + 1)
}

// The first comment has the mark's number and writer, and all that they said. The rest are its
// replies.
spec fn is_thread(comments: [Text], mark: Mark, index: Size) -> Bool {
  opaque
  comments.size > 0
    and ("#".bytes + signed_decimal(index + 1) + " ".bytes + mark.writer.bytes).is_prefix_of(
      comments[0].bytes
    )
    and comments[0].bytes.ends_with(mark.comment)
    and comments[1..].map(each => each.bytes) == reply_lines(mark.replies, 1)
}

spec fn has_thread(comments: [Text], mark: Mark, index: Size) -> Bool {
  opaque
  any end in 0..comments.size + 1 {
    any start in 0..end { is_thread(comments[start..end], mark, index) }
  }
}

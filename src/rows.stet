// Gathers the tags of a marked copy into marks. A row is a run of tags with nothing between them.
import ./critic { Fault, Tag, Token, originals }
import ./threads { Thread, is_reply }

pub type Form =
  | change(replacement: Text)
  | on_passage  // This is a highlight, or a further comment on a highlight or a change.
  | loose       // This is a comment with neither before it in its row.

// A mark that's yet to be placed in the story.
pub data Note {
  form: Form,
  start: Size,  // These count the bytes of the copy once its suggestions are rejected.
  end: Size,
  comment: Text = "",
  thread: Thread = Thread(),
}

type Role = text | change | highlight | comment

table role_of(tag: Tag?) -> Role {
  none                                     => :text
  :insertion or :deletion or :substitution => :change
  :highlight                               => :highlight
  :comment                                 => :comment
}

// Returns the marks in the order of the file.
pub fn gather(tokens: [Token]) -> List<Note> {
  proved require critic.have_bare_comments(tokens)
  claim if succeeds { leave_none_out(result, tokens, tokens.size) }
  claim if succeeds { avoid_unmarked_text(result, tokens, tokens.size) }

  var notes = List<Note>(), at: Size = 0, previous = Role.text
  for done, token in tokens {
    invariant at == offset_of(tokens, done) and every note in notes { note.start <= note.end <= at }
    invariant every i in 0..done { offset_of(tokens, i) + tokens[i].original.size <= at }
    invariant leave_none_out(notes, tokens, done) and avoid_unmarked_text(notes, tokens, done)
    invariant previous is :text or (notes.last() is some(latest) and is_open(latest, previous, at))

    role = role_of(token.tag)
    if role is :comment and token.added.is_empty() { continue }
    match role {
      :text => {}
      :change | :highlight => {
        if role != previous {
          form: Form = if role is :change { :change("") } else { :on_passage }
          notes.push(Note { form, start: at, end: at })
        }

        notes[notes.size - 1].take_in(token)
      }
      :comment => add_comment(edit notes, token, at, previous)
    }

    at += token.original.size
    previous = role
  }

  notes
}

fn Note.take_in(edit self, token: Token) {
  @end += token.original.size
  if edit @form is :change(replacement) { replacement.add(token.added) }
}

fn add_comment(edit notes: List<Note>, token: Token, at: Size, previous: Role) {
  if is_numbered(token.added) {
    message = "the file looks already merged, as a comment begins with «{token.added.cut(' ').0} »"
    fail Fault { at: token.at, message }
  }

  if previous is :text {
    if is_reply(token) {
      fail Fault { at: token.at, message: "a reply has no mark right before it to answer" }
    }

    notes.push(Note { form: :loose, start: at, end: at, comment: token.added })
    return
  }

  edit latest = notes[notes.size - 1]
  if is_reply(token) {
    latest.thread.add(token)
  } else if previous is :comment {
    form: Form = if latest.form is :loose { :loose } else { :on_passage }
    notes.push(Note { form, start: latest.start, end: latest.end, comment: token.added })
  } else {
    latest.comment = token.added
  }
}

// That's how each thread begins in the copy that this program writes.
fn is_numbered(comment: Str) -> Bool {
  rest = comment.strip_prefix("#") else return false
  (digits, some(_)) = rest.cut(' ') else return false
  not digits.is_empty() and digits.bytes.all(byte => byte.is_digit())
}

// The rest is what the claims of `gather` mean.

spec fn offset_of(tokens: [Token], index: Int) -> Int {
  originals(tokens[..index.clamp(0, tokens.size)]).size
}

// The note has what the token marked or said, at the token's place.
spec fn has(note: Note, token: Token, at: Int) -> Bool {
  if token.tag == :comment {
    return note.end == at
      and if is_reply(token) { note.thread.has(token) } else { note.comment == token.added }
  }

  note.start <= at
    and at + token.original.size <= note.end
    and if token.tag == :highlight {
      note.form is :on_passage
    } else {
      note.form is :change(replacement) and replacement.bytes.contains(token.added)
    }
}

spec fn leave_none_out(notes: [Note], tokens: [Token], count: Int) -> Bool {
  every i, token in tokens {
    i >= count
      or token.tag is none
      or (token.tag == :comment and token.added.is_empty())
      or any note in notes { has(note, token, offset_of(tokens, i)) }
  }
}

spec fn avoid_unmarked_text(notes: [Note], tokens: [Token], count: Int) -> Bool {
  every i, token in tokens {
    if i < count and token.tag is none and not token.original.is_empty() {
      every note in notes {
        note.end <= offset_of(tokens, i) or offset_of(tokens, i) + token.original.size <= note.start
      }
    }
  }
}

// The next tag in the row can be added to the note.
spec fn is_open(note: Note, previous: Role, at: Int) -> Bool {
  note.end == at
    and (previous is :comment
      or (note.comment.is_empty()
        and note.thread.is_empty()
        and if previous is :change { note.form is :change(_) } else { note.form is :on_passage }))
}

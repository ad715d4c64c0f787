// Gathers the tags of a marked copy into marks. A row is a run of tags with nothing between them.
import ./critic { Fault, Tag, Token }
import ./threads { Thread, is_reply }

pub type Form =
  | change(replacement: Text)
  | on_passage  // This is a highlight, or a further comment on a highlight or a change.
  | loose       // This is a comment with neither before it in its row.

// A mark that's yet to be placed in the story.
pub data Note {
  form: Form,
  start: Size,  // These count the bytes of the copy once its suggestions are rejected.
  end: Size,
  comment: Text = "",
  thread: Thread = Thread(),
}

type Role = text | change | highlight | comment

table role_of(tag: Tag?) -> Role {
  none                                     => :text
  :insertion or :deletion or :substitution => :change
  :highlight                               => :highlight
  :comment                                 => :comment
}

// Returns the marks in the order of the file.
pub fn gather(tokens: [Token]) -> List<Note> {
  var notes = List<Note>(), at: Size = 0, previous = Role.text
  for token in tokens {
    role = role_of(token.tag)
    if role is :comment and token.added.is_empty() { continue }
    match role {
      :text => {}
      :change | :highlight => {
        if role != previous {
          form: Form = if role is :change { :change("") } else { :on_passage }
          notes.push(Note { form, start: at, end: at })
        }

        notes[notes.size - 1].take_in(token)
      }
      :comment => add_comment(edit notes, token, at, previous)
    }

    at += token.original.size
    previous = role
  }

  notes
}

fn Note.take_in(edit self, token: Token) {
  @end += token.original.size
  if edit @form is :change(replacement) { replacement.add(token.added) }
}

fn add_comment(edit notes: List<Note>, token: Token, at: Size, previous: Role) {
  if is_numbered(token.added) {
    message = "the file looks already merged, as a comment begins with «{token.added.cut(' ').0} »"
    fail Fault { at: token.at, message }
  }

  if previous is :text {
    if is_reply(token) {
      fail Fault { at: token.at, message: "a reply has no mark right before it to answer" }
    }

    notes.push(Note { form: :loose, start: at, end: at, comment: token.added })
    return
  }

  edit latest = notes[notes.size - 1]
  if is_reply(token) {
    latest.thread.add(token)
  } else if previous is :comment {
    form: Form = if latest.form is :loose { :loose } else { :on_passage }
    notes.push(Note { form, start: latest.start, end: latest.end, comment: token.added })
  } else {
    latest.comment = token.added
  }
}

// That's how each thread begins in the copy that this program writes.
fn is_numbered(comment: Str) -> Bool {
  rest = comment.strip_prefix("#") else return false
  (digits, some(_)) = rest.cut(' ') else return false
  not digits.is_empty() and digits.bytes.all(byte => byte.is_digit())
}

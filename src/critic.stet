// Writes and reads CriticMarkup.
//
// The format has no escapes. So where the story's own text looks like markup, it's written in parts
// that each look like none, which any editor puts back together unchanged.
import ./markup { closer_of, followed_by, opens, resolved }

table Tag      | opener: Str | closer: Str {
  insertion    | "\{++"      | "++}"
  deletion     | "\{--"      | "--}"
  substitution | "\{~~"      | "~~}"
  highlight    | "\{=="      | "==}"
  comment      | "\{>>"      | "<<}"
}

const arrow = "~>"

fn opened_tag(rest: [u8]) -> Tag? {
  claim (result is not none) == opens(rest)
  claim if result is some(tag) { tag.opener == rest[..3] and tag.closer == closer_of(rest[1]) }

  if rest.first() != '{' { return none }
  Tag.all.first_where(tag => rest.starts_with(tag.opener))
}

fn starts_with_sign(rest: [u8]) -> Bool {
  rest.starts_with(arrow)
    or Tag.all.any(tag => rest.starts_with(tag.opener) or rest.starts_with(tag.closer))
}

// Cuts the text after the first character of each sign.
fn parts(text: Str, is_sign: fn([u8]) -> Bool) -> List<Str> {
  var found = List<Str>(), start = 0
  for at in 0..text.size {
    if is_sign(text.bytes[at..]) {
      found.push(text[start..at + 1])
      start = at + 1
    }
  }

  if start < text.size { found.push(text[start..]) }
  found
}

// Returns true if a highlight or a change that holds this text has to be written in parts.
pub fn has_sign(text: Str) -> Bool { parts(text, starts_with_sign).size > 1 }

fn tagged(tag: Tag, text: Str) -> Text {
  parts(text, starts_with_sign).map(part => "{tag.opener}{part}{tag.closer}").join("")
}

pub fn plain(text: Str) -> Text {
  parts(text, rest => opened_tag(rest) is not none).join(comment(""))
}

pub fn highlight(text: Str) -> Text { tagged(:highlight, text) }

pub fn change(original: Str, replacement: Str) -> Text {
  if [original, replacement].any(text => text.is_empty() or has_sign(text)) {
    return tagged(:deletion, original) + tagged(:insertion, replacement)
  }

  "{Tag.substitution.opener}{original}{arrow}{replacement}{Tag.substitution.closer}"
}

// A comment in parts would read as a thread, so its signs are broken by a backslash, which Markdown
// doesn't show.
pub fn comment(text: Str) -> Text {
  escaped = parts(text, starts_with_sign).join("\\")
  "{Tag.comment.opener}{escaped}{Tag.comment.closer}"
}

pub data Malformed { line: Int, opener: Text, missing: Text }

Malformed is Shown {
  fn text(self) -> Text { "line {@line}: {@opener} has no {@missing}" }
}

// Returns the text with every suggestion rejected, and with no highlights or comments.
pub fn reject_all(marked: Str) -> Text {
  claim if resolved(marked, :reject) is some(wanted) {
    succeeds and result == wanted
  } else {
    fails
  }

  var text = "", rest = marked
  while rest.find('{') is some(brace) {
    invariant resolved(marked, :reject) == followed_by(text, resolved(rest, :reject))

    proof markup.skips_to(rest, brace, :reject)
    tag = opened_tag(rest.bytes[brace..]) else {
      text.add(rest[..brace + 1])
      rest = rest[brace + 1..]
      continue
    }

    text.add(rest[..brace])
    at = marked.size - rest.size + brace
    (inside, some(after)) = rest[brace + tag.opener.size..].cut_text(tag.closer)
      else fail malformed(marked[..at], tag, tag.closer)

    match tag {
      :insertion | :comment => {}
      :deletion | :highlight => text.add(inside)
      :substitution => {
        (original, some(_)) = inside.cut_text(arrow) else fail malformed(marked[..at], tag, arrow)
        text.add(original)
      }
    }

    rest = after
  }

  proof markup.skips_to(rest, rest.size, :reject)
  text + rest
}

fn malformed(before: Str, tag: Tag, missing: Str) -> Malformed {
  Malformed { line: before.count("\n") + 1, opener: tag.opener, missing }
}

// Writes and reads CriticMarkup.
//
// The format has no escapes. So where the story's own text looks like markup, it's written in parts
// that each look like none, which any editor puts back together unchanged.
part proofs/critic

import ./line_breaks { line_after, line_after_by_lf }
import ./markup { closer_of, followed_by, is_braced, is_sign_at, opens, reads_as, resolved }

pub table Tag  | opener: Str | closer: Str {
  insertion    | "\{++"      | "++}"
  deletion     | "\{--"      | "--}"
  substitution | "\{~~"      | "~~}"
  highlight    | "\{=="      | "==}"
  comment      | "\{>>"      | "<<}"
}

const arrow = "~>"

fn opened_tag(rest: [u8]) -> Tag? {
  claim (result is not none) == opens(rest)
  claim if result is some(tag) { tag.opener == rest[..3] and tag.closer == closer_of(rest[1]) }

  if rest.first() != '{' { return none }
  Tag.all.first_where(tag => rest.starts_with(tag.opener))
}

fn starts_with_sign(rest: [u8]) -> Bool {
  claim result == is_sign_at(rest, 0)

  rest.starts_with(arrow)
    or Tag.all.any(tag => rest.starts_with(tag.opener) or rest.starts_with(tag.closer))
}

// Outside a tag, only an opener means anything.
type Signs = openers | all_signs

// Cuts the text after the first character of each sign.
fn parts(text: Str, signs: Signs) -> List<Str> {
  claim glued(result) == text
  claim every part in result { is_free_of(signs, part) }

  var found = List<Str>(), start = 0
  for at in 0..text.size {
    invariant 0 <= start <= at and glued(found) == text.bytes[..start]
    invariant every passed in start..at { not is_one_at(signs, text, passed) }

    rest = text.bytes[at..]
    is_sign = if signs is :openers { opened_tag(rest) is not none } else { starts_with_sign(rest) }
    if is_sign {
      found.push(text[start..at + 1])
      start = at + 1
    }
  }

  if start < text.size { found.push(text[start..]) }
  found
}

// Returns true if a highlight or a change that holds this text has to be written in parts.
pub fn has_sign(text: Str) -> Bool {
  claim result == not is_free_of(:all_signs, text)

  for at in 0..text.size {
    if starts_with_sign(text.bytes[at..]) { return true }
  }

  false
}

fn tagged(tag: Tag, text: Str) -> Text {
  proved require tag is :insertion | :deletion | :highlight
  claim is_braced(result)
  claim reads_as(
    result,
    if tag is :insertion { "" } else { text },
    if tag is :deletion { "" } else { text },
  )

  var marked = ""
  each_part = parts(text, :all_signs)
  for done, part in each_part {
    invariant reads_as(
      marked,
      if tag is :insertion { "".bytes } else { glued(each_part[..done]) },
      if tag is :deletion { "".bytes } else { glued(each_part[..done]) },
    )

    proof a_tag_reads_back(tag, part)
    proof markup.joins(marked, tag.opener.bytes + part.bytes + tag.closer.bytes)
    marked.add("{tag.opener}{part}{tag.closer}")
  }

  marked
}

pub fn plain(text: Str) -> Text {
  claim reads_as(result, text, text)

  var marked = ""
  each_part = parts(text, :openers)
  for done, part in each_part {
    invariant reads_as(marked, glued(each_part[..done]), glued(each_part[..done]))
    invariant done > 0 or marked.is_empty()

    if done > 0 {
      proof markup.joins(marked, comment(""))
      marked.add(comment(""))
    }

    proof markup.plain_text_is_kept(part, [], :reject)
    proof markup.plain_text_is_kept(part, [], :accept)
    proof markup.joins(marked, part)
    marked.add(part)
  }

  marked
}

pub fn highlight(text: Str) -> Text {
  claim is_braced(result), reads_as(result, text, text)

  tagged(:highlight, text)
}

pub fn change(original: Str, replacement: Str) -> Text {
  claim is_braced(result), reads_as(result, original, replacement)

  if [original, replacement].any(text => text.is_empty() or has_sign(text)) {
    proof markup.joins(tagged(:deletion, original), tagged(:insertion, replacement))
    return tagged(:deletion, original) + tagged(:insertion, replacement)
  }

  proof a_substitution_reads_back(original, replacement)
  "{Tag.substitution.opener}{original}{arrow}{replacement}{Tag.substitution.closer}"
}

// A comment in parts would read as a thread, so its signs are broken by a backslash, which Markdown
// doesn't show.
pub fn comment(text: Str) -> Text {
  claim is_braced(result), not result.is_empty(), reads_as(result, "", "")

  // Only backslashes are added or lost.
  claim unbroken(result) == `{>>`.bytes + unbroken(text) + "<<}".bytes

  var escaped = ""
  each_part = parts(text, :all_signs)
  for done, part in each_part {
    invariant unbroken(escaped) == unbroken(glued(each_part[..done]))
    invariant is_free_of(:all_signs, escaped) and (done > 0 or escaped.is_empty())

    if done > 0 { escaped.add("\\") }
    escaped.add(part)
  }

  proof a_tag_reads_back(:comment, escaped)
  "{Tag.comment.opener}{escaped}{Tag.comment.closer}"
}

pub data Malformed { line: Int, opener: Text, missing: Text }

Malformed is Shown {
  fn text(self) -> Text { "line {@line}: {@opener} has no {@missing}" }
}

// Returns the text with every suggestion rejected, and with no highlights or comments.
pub fn reject_all(marked: Str) -> Text {
  claim if resolved(marked, :reject) is some(wanted) {
    succeeds and result == wanted
  } else {
    fails
  }

  var text = "", rest = marked
  while rest.find('{') is some(brace) {
    invariant resolved(marked, :reject) == followed_by(text, resolved(rest, :reject))

    proof markup.skips_to(rest, brace, :reject)
    tag = opened_tag(rest.bytes[brace..]) else {
      text.add(rest[..brace + 1])
      rest = rest[brace + 1..]
      continue
    }

    text.add(rest[..brace])
    at = marked.size - rest.size + brace
    (inside, some(after)) = rest[brace + tag.opener.size..].cut_text(tag.closer)
      else fail malformed(marked[..at], tag, tag.closer)

    match tag {
      :insertion | :comment => {}
      :deletion | :highlight => text.add(inside)
      :substitution => {
        (original, some(_)) = inside.cut_text(arrow) else fail malformed(marked[..at], tag, arrow)
        text.add(original)
      }
    }

    rest = after
  }

  proof markup.skips_to(rest, rest.size, :reject)
  text + rest
}

fn malformed(before: Str, tag: Tag, missing: Str) -> Malformed {
  Malformed { line: line_after_by_lf(before), opener: tag.opener, missing }
}

// A tag, or all of the text between two tags.
pub data Token {
  at: Size,  // This is where its text starts in the file, after any opener.
  tag: Tag?,
  original: Str = "",  // This is what's left if it's rejected.
  added: Str = "",     // This is what the reader wrote, as new text or as a comment.
}

// What's wrong with a reader's copy, and at which of its bytes.
pub data Fault { at: Size, message: Text }

// Cuts a reader's copy into its tags and the text between them.
pub fn scan(marked: Str) -> List<Token> {
  // The tokens are all of the file, and their originals are what an editor leaves if it rejects
  // them.
  claim if succeeds { result.flat_map(token => as_written(token)) == marked.bytes }
  claim if succeeds { resolved(marked, :reject) == originals(result) }
  claim if succeeds { have_bare_comments(result) }

  var tokens = List<Token>(), start = 0
  while start < marked.size {
    invariant resolved(marked, :reject)
      == followed_by(originals(tokens), resolved(marked.bytes[start..], :reject))

    (token, end) = token_at(marked, start)
    tokens.push(token)
    start = end
  }

  tokens
}

// Also returns where the token ends.
fn token_at(marked: Str, start: Size) -> (Token, Size) {
  claim if succeeds {
    start <= result.1 <= marked.size and as_written(result.0) == marked.bytes[start..result.1]
  }

  claim if succeeds {
    resolved(marked.bytes[start..], :reject)
      == followed_by(result.0.original, resolved(marked.bytes[result.1..], :reject))
  }

  rest = marked[start..]
  tag = opened_tag(rest) else {
    size = find_opener(rest) else rest.size
    return (Token { at: start, tag: none, original: rest[..size] }, start + size)
  }

  at = start + tag.opener.size
  (inside, some(after)) = rest[tag.opener.size..].cut_text(tag.closer)
    else fail Fault { at, message: "{tag.opener} has no {tag.closer}" }

  // A comment may quote other tags, but one that holds another comment has lost its closer.
  nested = if tag is :comment { inside.find_bytes(tag.opener) } else { find_opener(inside) }
  if nested is some(inner) {
    opener = inside[inner..inner + tag.opener.size]
    line = line_after(marked[..at + inner])
    fail Fault { at, message: "{tag.opener} isn't closed before {opener} opens on line {line}" }
  }

  token = match tag {
    :insertion | :comment => Token { at, tag, added: inside }
    :deletion | :highlight => Token { at, tag, original: inside }
    :substitution => {
      (original, some(added)) = inside.cut_text(arrow)
        else fail Fault { at, message: "{tag.opener} has no {arrow}" }
      Token { at, tag, original, added }
    }
  }

  (token, marked.size - after.size)
}

fn find_opener(text: [u8]) -> Size? {
  for at in 0..text.size {
    if opened_tag(text[at..]) is not none { return at }
  }

  none
}

part of critic

spec fn glued(texts: [Str]) -> [u8] {
  if texts.is_empty() { [] } else { glued(texts[..texts.size - 1]) + texts[texts.size - 1].bytes }
}

spec fn unbroken(text: [u8]) -> [u8] { text.filter(byte => byte != '\\') }

spec fn is_one_at(signs: Signs, text: [u8], at: Int) -> Bool {
  if signs is :openers { 0 <= at <= text.size and opens(text[at..]) } else { is_sign_at(text, at) }
}

spec fn is_free_of(signs: Signs, text: [u8]) -> Bool {
  every at in 0..text.size { not is_one_at(signs, text, at) }
}

proof fn a_tag_reads_back(tag: Tag, inside: [u8]) {
  require tag is not :substitution, is_free_of(:all_signs, inside)
  claim reads_as(
    tag.opener.bytes + inside + tag.closer.bytes,
    if tag is :deletion | :highlight { inside } else { [] },
    if tag is :insertion | :highlight { inside } else { [] },
  )

  spec sign = tag.opener.bytes[1]

  // With no sign inside, the first closer is the tag's own, under either verdict.
  markup.a_tag_is_read_whole(sign, inside, :reject)
  markup.a_tag_is_read_whole(sign, inside, :accept)  // The other verdict goes the same way.
}

proof fn a_substitution_reads_back(original: [u8], replacement: [u8]) {
  require is_free_of(:all_signs, original), is_free_of(:all_signs, replacement)
  claim reads_as(
    `{~~`.bytes + original + "~>".bytes + replacement + "~~}".bytes,
    original,
    replacement,
  )

  spec inside = original + "~>".bytes + replacement

  prove appears_at(inside, "~>", original.size)
  prove every at in 0..original.size { not appears_at(inside, "~>", at) }

  markup.a_tag_is_read_whole('~', inside, :reject)
  markup.a_tag_is_read_whole('~', inside, :accept)
}

pub spec fn originals(tokens: [Token]) -> [u8] { tokens.flat_map(token => token.original.bytes) }

spec fn as_written(token: Token) -> [u8] {
  tag = token.tag else return token.original.bytes
  inside = match tag {
    :insertion | :comment => token.added.bytes
    :deletion | :highlight => token.original.bytes
    :substitution => token.original.bytes + "~>".bytes + token.added.bytes
  }

  tag.opener.bytes + inside + tag.closer.bytes
}

// A comment holds none of the story.
pub spec fn have_bare_comments(tokens: [Token]) -> Bool {
  every token in tokens { token.tag != :comment or token.original.is_empty() }
}

import ./helpers { span }

test "deleting either of two words that are the same keeps the first" {
  start = each(0, 3)
  expect effect_of(Story("de de la\n"), span(start, start + 3), "")
    == Effect { at: 3, inserted: [], from: 6, to: 8 }
}

test "effects are equal exactly when the rewritten stories are" {
  text = each("abab", "aaba", "aaaa", "a\na\n", "ab\n\r", "a\n\na", "\n\n\n\n")
  body = text.trim_end_chars(line_break_bytes)
  var rewrites = List<(Effect, Text)>()
  for start in 0..=4 {
    for end in start..=4 {
      for replacement in ["", "a", "b", "ab", "ba", "aab", "\n", "\r", "a\n", "\na"] {
        rewritten = "{text[..start]}{replacement}{text[end..]}"
        bare = rewritten.trim_end_chars(line_break_bytes)
        effect = effect_of(Story(text), span(start, end), replacement)
        rewrites.push((effect, if bare == body { rewritten } else { bare }))
      }
    }
  }

  for a in rewrites {
    for b in rewrites { expect (a.0 == b.0) == (a.1 == b.1) }
  }
}

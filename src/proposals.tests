import ./helpers { comment, span, suggestion }

fn joined(text: Str, a: (Size, Size, Str), b: (Size, Size, Str)) -> List<Proposal> {
  collect(Story(text), [suggestion("Ana", a.0, a.1, a.2), suggestion("Luis", b.0, b.1, b.2)])
}

test "the same rewrite is joined, however its accents were typed" {
  expect joined("un te", (3, 5, "té"), (3, 5, "te\u{301}"))
    == [Proposal { span: span(3, 5), replacement: "té", marks: [0, 1] }]
}

test "the same rewrite is joined, however much was selected" {
  expect joined("el gato negro", (3, 13, "perro negro"), (0, 7, "el perro"))
    == [Proposal { span: span(0, 13), replacement: "el perro negro", marks: [1, 0] }]
  expect joined("casa sola", (0, 4, "casa,"), (4, 4, ","))
    == [Proposal { span: span(0, 4), replacement: "casa,", marks: [0, 1] }]
  expect joined("muy muy", (0, 4, ""), (3, 7, ""))
    == [Proposal { span: span(0, 7), replacement: "muy", marks: [0, 1] }]
}

test "different rewrites aren't joined, and nor are deletions of separate words" {
  expect joined("un te", (3, 5, "té"), (3, 5, "mate")).size == 2
  expect joined("no no no", (0, 3, ""), (3, 6, "")).size == 2
}

test "comments, and suggestions that change nothing, propose nothing" {
  expect collect(Story("ab"), [comment("Ana", 0, 1), suggestion("Ana", 0, 1, "a")]).is_empty()
}

test "effects are equal exactly when the rewritten stories are" {
  text = each("abab", "aaba", "aaaa")
  var rewrites = List<(Effect, Text)>()
  for start in 0..=4 {
    for end in start..=4 {
      for replacement in ["", "a", "b", "ab", "ba", "aab"] {
        proposal = Proposal { span: span(start, end), replacement, marks: [] }
        rewrites.push(
          (effect_of(Story(text), proposal), "{text[..start]}{replacement}{text[end..]}")
        )
      }
    }
  }

  for a in rewrites {
    for b in rewrites { expect (a.0 == b.0) == (a.1 == b.1) }
  }
}

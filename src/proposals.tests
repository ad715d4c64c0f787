import ./helpers { comment, span, suggestion }

fn joined(text: Str, a: (Size, Size, Str), b: (Size, Size, Str)) -> List<(Span, Text, List<Size>)> {
  collect(Story(text), [suggestion("Ana", a.0, a.1, a.2), suggestion("Luis", b.0, b.1, b.2)])
    .map(proposal => (proposal.span, proposal.replacement, proposal.marks))
}

test "the same rewrite is joined, however its accents were typed" {
  expect joined("un te", (3, 5, "té"), (3, 5, "te\u{301}")) == [(span(3, 5), "té", [0, 1])]
}

test "the same rewrite is joined, however much was selected" {
  expect joined("el gato negro", (3, 13, "perro negro"), (0, 7, "el perro"))
    == [(span(0, 13), "el perro negro", [1, 0])]
  expect joined("casa sola", (0, 4, "casa,"), (4, 4, ",")) == [(span(0, 4), "casa,", [0, 1])]
  expect joined("casa sola", (0, 4, "casa,"), (4, 9, ", sola"))
    == [(span(0, 9), "casa, sola", [0, 1])]
  expect joined("muy muy", (0, 4, ""), (3, 7, "")) == [(span(0, 7), "muy", [0, 1])]
}

test "the same rewrite is joined, whether the passages touch or lie apart" {
  expect joined("no no no", (0, 3, ""), (3, 6, "")) == [(span(0, 6), "no ", [0, 1])]
  expect joined("no no no", (5, 8, ""), (0, 3, "")) == [(span(0, 8), "no no", [1, 0])]
  expect joined("acion", (1, 1, "c"), (2, 2, "c")) == [(span(1, 2), "cc", [0, 1])]
  expect joined("té te\u{301} ya", (0, 3, ""), (3, 6, "")) == [(span(0, 6), "te\u{301} ", [0, 1])]
}

test "different rewrites aren't joined, and nor are deletions of separate words" {
  expect joined("un te", (3, 5, "té"), (3, 5, "mate")).size == 2
  expect joined("no y no va", (0, 3, ""), (5, 8, "")).size == 2
}

test "spaces count in comparing" { expect joined("de de la", (0, 2, ""), (3, 5, "")).size == 2 }

test "comments, and suggestions that change nothing, propose nothing" {
  expect collect(Story("ab"), [comment("Ana", 0, 1), suggestion("Ana", 0, 1, "a")]).is_empty()
}

test "a lone CR that's retyped as an LF is a change, but a CR LF isn't" {
  expect not changes_nothing(Story("a\rb"), span(0, 3), "a\nb")
  expect changes_nothing(Story("a\r\nb"), span(0, 3), "a\nb")
}

test "line breaks at the very end don't count, and the first mark's are kept" {
  expect joined("a\n", (2, 2, "b\r\n\r"), (1, 1, "\nb")) == [(span(1, 2), "\nb\n", [1, 0])]
  expect joined("a\nb\n", (1, 3, ""), (2, 3, "")) == [(span(1, 3), "", [0, 1])]
  expect joined("a\n", (2, 2, "b"), (2, 2, "b \n")).size == 2
}

test "line breaks at the very end count if they're all that changes" {
  expect joined("a\n", (1, 1, "\n"), (2, 2, "\n")) == [(span(1, 2), "\n\n", [0, 1])]
  expect joined("a\n", (1, 2, ""), (2, 2, "\n")).size == 2
}

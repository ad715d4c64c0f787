test "each of the three line breaks is respelled as one" {
  expect respell("a\nb\r\nc\r\r\nd", "¶") == "a¶b¶c¶¶d"
}

test "the two ways of counting lines differ only over a lone CR" {
  text = "a{each("\n", "\r\n")}b"
  expect line_after(text) == 2 and line_after_by_lf(text) == 2
  expect line_after("a\rb") == 2 and line_after_by_lf("a\rb") == 1
}

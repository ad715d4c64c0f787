import ./helpers { span }

// Replaces the second of the story's letters.
fn respelled(text: Str, typed: Str) -> Text { keep_apart(Story(text), span(1, 2), typed) }

test "if one line break would fuse, all are spelled as the story spells that one" {
  expect respelled("\rab", "\nx\r\ny\r") == "\rx\ry\r"
  expect respelled("ab\n", "\nx\r\ny\r") == "\nx\ny\n"
}

test "line breaks stay as typed if none would fuse" {
  expect respelled(each("abc", "\na\r", "\r\na\r\n"), "\nx\r\ny\r") == "\nx\r\ny\r"
  expect respelled("\ra\n", "\r\nx\ry\n") == "\r\nx\ry\n"
}

test "between a CR and an LF, typed line breaks fuse with neither" {
  expect respelled("\ra\n", each("\n", "\r")) == "\r\n"
  expect respelled("\ra\n", "\nx") == "\rx"
  expect respelled("\ra\n", "") == "\n"
}

import ./span { Span }

// The "é" is two code points, at 6 and 7.
fn read_one(fields: Str) -> Mark {
  read(Story("el cafe\u{301} y el mate"), "f", `{"writer":"Ana","marks":[{` + fields + "}]}")[0]
}

fn complaint(fields: Str) -> Text {
  _ = read_one(fields) catch e { return e.lines.join("\n").trim_prefix("f, mark 1: ") }
  "accepted"
}

test "a comment keeps its writer and its replies" {
  mark = read_one(
    `"quote":"mate","comment":"¿Amargo?","writer":"Luis","replies":[`
      + `{"writer":"Eva","text":"Sí","replies":[{"writer":"Luis","text":"Bien"}]}]`
  )
  expect mark == Mark {
    source: "f, mark 1",
    writer: "Luis",
    kind: :comment,
    span: Span { start: 13, end: 17 },
    comment: "¿Amargo?",
    replies: [
      Reply { writer: "Eva", text: "Sí", replies: [Reply { writer: "Luis", text: "Bien" }] },
    ],
  }
}

test "each way to name a passage" {
  expect read_one(`"quote":"el","occurrence":2`).span == Span { start: 10, end: 12 }
  expect read_one(`"start":11,"end":13`).span == Span { start: 10, end: 12 }
  expect read_one(`"start":3,"end":8,"quote":"café"`).span == Span { start: 3, end: 7 }
  expect read_one(`"comment":"Lindo"`) is Mark { kind: :general_comment, writer: "Ana", .. }
}

test "a suggestion that splits a letter is widened, and still means the same" {
  for (fields, replacement) in [
    (`"start":7,"end":8,"replace":""`, "e"),
    (`"start":6,"end":7,"replace":"a"`, "a\u{301}"),
    (`"start":8,"end":8,"replace":"\u0308"`, "e\u{301}\u{308}"),
  ] {
    mark = read_one(fields)
    expect mark.span == Span { start: 6, end: 7 } and mark.split_a_letter
    expect mark.kind == :suggestion(replacement)
  }
}

test "a suggestion takes in a loose accent that would land on it" {
  for (typed, start, replacement) in [("a", 4, "a\u{301}"), ("", 3, "e\u{301}")] {
    file = `{"writer":"Ana","marks":[{"start":4,"end":5,"replace":"` + typed + `"}]}`
    mark = read(Story("cafe\n\u{301}"), "f", file)[0]
    expect mark.span == Span { start, end: 6 } and mark.split_a_letter
    expect mark.kind == :suggestion(replacement)
  }
}

test "a mark that can't be placed for sure is refused" {
  expect complaint(`"quote":"té"`) == "«té» isn't in the story"
  expect complaint(`"quote":"el"`) == `«el» appears 2 times, so say which with "occurrence"`
  expect complaint(`"quote":"el","occurrence":3`)
    == "«el» appears 2 times, so it has no occurrence 3"
  expect complaint(`"start":0,"end":19`) == `"end" is 19, but the story ends at 18`
  expect complaint(`"start":2,"end":1`) == `"start" is after "end"`
  expect complaint(`"start":2`) == `"start" and "end" go together`
  expect complaint(`"start":0,"end":2,"quote":"la"`)
    == "from 0 to 2 the story has «el», and not «la»"
  expect complaint(`"occurrence":1`) == `"occurrence" goes with a "quote" that has no "start"`
  expect complaint(`"replace":"x"`) == `"replace" needs a "quote", or "start" and "end"`
  expect complaint("") == `it has no passage and no "comment"`
}

test "a field that's misspelled or out of range is refused" {
  expect complaint(`"quote":"mate","coment":"x"`).contains("coment")
  expect complaint(`"quote":""`).contains("can't be empty")
  expect complaint(`"quote":"mate","writer":" "`).contains("can't be blank")
  expect complaint(`"quote":"mate","occurrence":0`).contains("marks[0].occurrence")
  expect complaint(`"start":-1,"end":2`).contains("marks[0].start")
}

test "every bad mark in a file is named" {
  expect read(
    Story("a"),
    "f",
    `{"marks":[{"quote":"a"},{"quote":"b","writer":"Ana"}]}`,
  ) fails Problems { lines: [`f, mark 1: it has no "writer"`, "f, mark 2: «b» isn't in the story"] }
}

import ./helpers { span }

fn read_copy(text: Str, marked: Str) -> List<Mark> { read(Story(text), "Ana.md", "Ana", marked) }

fn complaint(text: Str, marked: Str) -> Text {
  _ = read_copy(text, marked) catch e { return e.lines.join("\n").trim_prefix("Ana.md, ") }
  "accepted"
}

test reader_of {
  "Ana.md"               => "Ana"
  "a.b/c/María José.TXT" => "María José"
  "Ana.json.Md"          => "Ana.json"
  "entregas/.md"         => ""
  "Ana.md.json"          => none
  "Ana.md/marks"         => none
  "md"                   => none
}

test "marks are counted from the start of their file, and replies aren't" {
  found = read_copy("ab", `{--a--}{++x++}{>>c<<}{>>↳ Eva: r<<}{>>d<<}b{>>e<<}`)
  expect found.map(mark => (mark.source, mark.kind, mark.span, mark.comment, mark.replies.size))
    == [
      ("Ana.md, mark 1", :suggestion("x"), span(0, 1), "c", 1),
      ("Ana.md, mark 2", :comment, span(0, 1), "d", 0),
      ("Ana.md, mark 3", :comment, span(2, 2), "e", 0),
    ]
}

test "a comment below the last line of text is on the whole story" {
  text = each("a", "a\n", "a\r\n\r\n\r\n")
  marked = "a{each("\n", "\r\n", "\n\n")}\{>>c<<}{each("", "\n")}\{>>d<<}{each("", "\n")}"
  expect read_copy(text, marked).map(mark => mark.kind) == [:general_comment, :general_comment]
  expect read_copy("a\n \n", "a\n\{>>c<<} \n")[0].kind is :general_comment
}

test "a comment on the last line of text, or on a mark below it, keeps its place" {
  for (marked, start, end) in [
    ("a\{>>c<<} \n", 1, 1),
    ("a \{>>c<<}", 2, 2),
    ("a \n\{==\n==}\{>>c<<}", 3, 4),
    ("a \n\{++b++}\{>>d<<}\{>>c<<}", 3, 3),
  ] {
    mark = read_copy("a \n\n", marked).filter(each => each.comment == "c")[0]
    expect mark.kind is :comment and mark.span == span(start, end)
  }
}

test "a difference is shown in both texts, with its line in the copy" {
  line_end = each("\n", "\r\n", "\r")
  marked = "\u{feff}Uno\{++\ny medio++}\{>>a\nb<<}.\n\{--Dos.\nCinco--}.".replace("\n", line_end)
  expect complaint("Uno.\nDos.\nTres.", marked)
    == "line 5: «Uno.¶Dos.¶Cinco.» differs from the story, which has «Uno.¶Dos.¶Tres.» at 3:1"
}

test "only a few words around a difference are shown" {
  filler = " muchísimas".repeat(9)
  near = "muchísimas muchísimas muchísimas"
  expect complaint("{filler} y{filler}", "{filler} o{filler}")
    == "line 1: «…{near} o {near}…» differs from the story, which has «…{near} y {near}…» at 1:101"
}

test "a copy that stops short, or has a change after the story's end, differs" {
  expect complaint("a\nb", "") == "line 1: «» differs from the story, which has «a¶b» at 1:1"
  expect complaint("a\n", each("a\n\n\{++b++}", "a\n\{--\n--}", "\{==a\n\n==}"))
    == "line 2: «a¶¶» differs from the story, which has «a¶» at 2:1"
}

test "an opener in the story's own text has to be broken by an empty comment" {
  expect complaint(`a{++b++}`, `a{++b++}`).contains("differs")
  expect read_copy(`a{++b++}`, `a{{>><<}++b++}`).is_empty()
}

expect complaint("a\nb", "a\n\{--b") == `line 2: {-- has no --}`

expect read(Story("a"), "x/ .md", " ", "a") fails Problems {
  lines: ["x/ .md: the file's name leaves a blank writer"],
}

test "an LF that an editor added after the story's last CR isn't part of a change" {
  mark = read_copy("a\r", "a\r\{++b++}\n")[0]
  expect mark.kind == :suggestion("b") and mark.span == span(2, 2)
}

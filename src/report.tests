import ./helpers { comment, suggestion }
import ./json_marks
import ./marks { Mark }

fn reported(text: Str, marks: [Mark]) -> Text {
  story = Story(text)
  write(story, merge.merge(story, marks))
}

test "marks that fit as they are only get counted" {
  expect reported("el gato", [comment("Ana", 0, 2), suggestion("Eva", 3, 7, "perro")])
    == "2 marks: 0 widened, 0 divided, 0 demoted, 0 joined, 0 trimmed\n"
}

test "each thing that's done to an anchor is listed" {
  marks = [
    Mark { ..comment("Ana", 0, 5), split_a_letter: true },
    suggestion("Eva", 3, 7, "perro"),
    suggestion("Luis", 3, 4, "p"),
    suggestion("Ana", 8, 13, "negra"),
    suggestion("Eva", 12, 13, "a"),
    comment("Luis", 9, 10),
    suggestion("Luis", 13, 13, ""),
  ]
  expect reported("el gato\nnegro", marks) == """
    7 marks: 3 widened, 2 divided, 3 demoted, 1 joined, 0 trimmed

    #1 Ana (Ana.json) «el ga» at 1:1
      widened to keep a letter whole
      divided into 3 parts: «el » at 1:1, «g» at 1:4, «a» at 1:5

    #2 Luis (Luis.json) «g» at 1:4
      demoted to a comment, as it's one of the alternatives in conflict 1

    #3 Eva (Eva.json) «gato» at 1:4
      divided into 3 parts: «g» at 1:4, «a» at 1:5, «to» at 1:6
      demoted to a comment, as it's one of the alternatives in conflict 1

    #5 Luis (Luis.json) «e» at 2:2
      widened to take in a whole change: «negro» at 2:1

    #6 Eva (Eva.json) «o» at 2:5
      widened to match an identical suggestion: «negro» at 2:1
      joined with #4 Ana

    #7 Luis (Luis.json) «» at 2:6
      demoted to a comment, as it changes nothing

    """
}

test "a mark that's written in parts because of a sign is listed" {
  mark = each(comment("Ana", 0, 4), suggestion("Ana", 0, 1, "++}"))
  expect reported("a~>b", [mark]).contains("divided where its text looks like CriticMarkup")
}

test "a long passage is shortened, and stays on one line" {
  half = "x".repeat(28)
  mark = Mark { ..comment("A\u{1b}na", 0, 104), split_a_letter: true, source: "f" }
  expect reported("a\n{"x".repeat(100)}\r\nb", [mark]).lines()[2]
    == "#1 A\u{fffd}na (f) «a¶{half}[…]{half}¶b» at 1:1"
}

test "a passage of 60 letters is quoted whole, and a tab is shown as a space" {
  mark = Mark { ..comment("Ana", 0, 60), split_a_letter: true, source: "f" }
  expect reported("\t{"x".repeat(59)}", [mark]).lines()[2]
    == "#1 Ana (f) « {"x".repeat(59)}» at 1:1"
}

test "a lone CR is shown as a line break" {
  expect reported("a\rb", [suggestion("Ana", 0, 3, "a\rb")]).contains("«a¶b» at 1:1")
}

test "just what starts a new line is shown as ¶, and nothing can control the terminal" {
  for code in 0..0x3000 {
    character = Char.of(u32(code)) else panic("it's below the surrogates")
    text = "a{character}b"
    story = Story(text)
    heading = reported(text, [suggestion("Ana", 0, story.letter_count(), text)]).lines()[2]
    is_line_break = story.position(story.letter_count()).starts_with("2:")
    expect heading.contains("«a¶b»") == (is_line_break or character == '¶')
    expect not heading.char_list().any(each => each.is_unsafe_to_print())
  }
}

test "every mark of a long workshop is listed, with the number of its own conflict" {
  marks = List.filled_by(400, i => suggestion("Ana", i / 2, i / 2 + 1, "{i}"))
  paragraphs = List.filled_by(400, i => {
    "\n#{i + 1} Ana (Ana.json) «x» at 1:{i / 2 + 1}\n"
      + "  demoted to a comment, as it's one of the alternatives in conflict {i / 2 + 1}\n"
  })

  expect reported("x".repeat(200), marks)
    == "400 marks: 0 widened, 0 divided, 400 demoted, 0 joined, 0 trimmed\n{paragraphs.join("")}"
}

fn reported_from_json(text: Str, written: Str) -> Text {
  reported(text, json_marks.read(Story(text), "f", "\{\"writer\":\"Ana\",\"marks\":[{written}]}"))
}

test "a trimmed suggestion is listed with what was marked, and with what's left" {
  written = `{"quote":"la casa","replace":"la\nvieja casa"},{"quote":"muy muy","replace":"muy"},`
    + `{"quote":"un cafe","replace":"el cafe"}`
  expect reported_from_json("la casa\nmuy muy\nun cafe\u{301}", written) == """
    3 marks: 1 widened, 0 divided, 0 demoted, 0 joined, 3 trimmed

    #1 Ana (f, mark 1) «la casa» at 1:1
      trimmed to inserting «¶vieja» at 1:3

    #2 Ana (f, mark 2) «muy muy» at 2:1
      trimmed to deleting « muy» at 2:4

    #3 Ana (f, mark 3) «un cafe\u{301}» at 3:1
      widened to keep a letter whole
      trimmed to «un» → «el» at 3:1

    """
}

test "a replacement of over 60 letters is shortened too" {
  half = "e\u{301}".repeat(30)
  (middle, shown) = each(("", ""), ("x", "[…]"))
  written = "\{\"quote\":\"a b\",\"replace\":\"a {half}{middle}{half}\"}"
  expect reported_from_json("a b", written).lines()[3]
    == "  trimmed to «b» → «{half}{shown}{half}» at 1:3"
}

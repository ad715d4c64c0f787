import ./helpers { comment, span, suggestion }

fn merged(marks: [Mark]) -> Merged { merge(Story("el gato negro duerme"), marks) }

fn Merged.fates(self) -> List<Fate> { @entries.map(entry => entry.fate) }

fn Merged.spans(self) -> List<Span> { @entries.map(entry => entry.span) }

test "identical suggestions become one change" {
  result = merged([suggestion("Luis", 3, 7, "perro"), suggestion("Ana", 0, 7, "el perro")])
  expect result.changes == Map.of_pairs([(span(0, 7), "el perro")])
  expect result.spans() == [span(0, 7), span(0, 7)]
  expect result.entries.map(entry => entry.same_as) == [none, 0]
}

test "two votes don't win a conflict" {
  result = merged([
    suggestion("Ana", 3, 7, "perro"),
    suggestion("Eva", 3, 7, "perro"),
    suggestion("Luis", 3, 13, "michi"),
    suggestion("Luis", 14, 20, "ronca"),
  ])
  expect result.fates() == [:conflict(1), :conflict(1), :conflict(1), :change]
  expect result.changes == Map.of_pairs([(span(14, 20), "ronca")])
}

test "a comment that reaches into a change takes in all of it" {
  result = merged([comment("Ana", 0, 5), suggestion("Luis", 3, 7, "perro"), comment("Eva", 4, 4)])
  expect result.spans() == [span(0, 7), span(3, 7), span(3, 7)]
  expect result.pieces.map(piece => piece.anchors) == [[0], [0, 1, 2], []]
}

test "a suggestion that changes nothing is a comment, and blocks no other" {
  result = merged([suggestion("Ana", 3, 7, "gato"), suggestion("Luis", 3, 7, "perro")])
  expect result.fates() == [:changes_nothing, :change]
}

test "an insertion that's joined to a rewrite still conflicts with a rival insertion" {
  result = merged([
    suggestion("Ana", 3, 7, "gato,"),
    suggestion("Eva", 7, 7, ","),
    suggestion("Luis", 7, 7, ";"),
  ])
  expect result.fates() == [:conflict(1), :conflict(1), :conflict(1)]
}

test "an insertion where two joined neighbors meet is inside their change" {
  result = merged([
    suggestion("Ana", 3, 7, "gato,"),
    suggestion("Eva", 7, 13, ", negro"),
    suggestion("Luis", 7, 7, ";"),
  ])
  expect result.fates() == [:conflict(1), :conflict(1), :conflict(1)]
}

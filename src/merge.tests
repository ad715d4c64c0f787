import ./helpers { comment, span, suggestion }

fn merged(marks: [Mark]) -> Merged { merge(Story("el gato negro duerme"), marks) }

fn Merged.fates(self) -> List<Fate> { @entries.map(entry => entry.fate) }

fn Merged.spans(self) -> List<Span> { @entries.map(entry => entry.span) }

test "identical suggestions become one change" {
  result = merged([suggestion("Luis", 3, 7, "perro"), suggestion("Ana", 0, 7, "el perro")])
  expect result.changes == Map.of_pairs([(span(0, 7), "el perro")])
  expect result.spans() == [span(0, 7), span(0, 7)]
  expect result.entries.map(entry => entry.same_as) == [none, 0]
}

test "two votes don't win a conflict" {
  result = merged([
    suggestion("Ana", 3, 7, "perro"),
    suggestion("Eva", 3, 7, "perro"),
    suggestion("Luis", 3, 13, "michi"),
    suggestion("Luis", 14, 20, "ronca"),
  ])
  expect result.fates() == [:conflict(1), :conflict(1), :conflict(1), :change]
  expect result.changes == Map.of_pairs([(span(14, 20), "ronca")])
}

test "a comment that reaches into a change takes in all of it" {
  result = merged([comment("Ana", 0, 5), suggestion("Luis", 3, 7, "perro"), comment("Eva", 4, 4)])
  expect result.spans() == [span(0, 7), span(3, 7), span(3, 7)]
  expect result.pieces.map(piece => piece.anchors) == [[0], [0, 1, 2], []]
}

test "a suggestion that changes nothing is a comment, and blocks no other" {
  result = merged([suggestion("Ana", 3, 7, "gato"), suggestion("Luis", 3, 7, "perro")])
  expect result.fates() == [:changes_nothing, :change]
}

test "an insertion that's joined to a rewrite still conflicts with a rival insertion" {
  result = merged([
    suggestion("Ana", 3, 7, "gato,"),
    suggestion("Eva", 7, 7, ","),
    suggestion("Luis", 7, 7, ";"),
  ])
  expect result.fates() == [:conflict(1), :conflict(1), :conflict(1)]
}

test "an insertion where two joined neighbors meet is inside their change" {
  result = merged([
    suggestion("Ana", 3, 7, "gato,"),
    suggestion("Eva", 7, 13, ", negro"),
    suggestion("Luis", 7, 7, ";"),
  ])
  expect result.fates() == [:conflict(1), :conflict(1), :conflict(1)]
}

// Ana and Luis both add "muy " before "negro", and leave the space between them unmarked.
fn merged_with_joined_pair(mark: Mark) -> Merged {
  merged([suggestion("Ana", 3, 7, "gato muy"), suggestion("Luis", 8, 13, "muy negro"), mark])
}

test "a comment between identical suggestions takes in their change" {
  result = merged_with_joined_pair(each(comment("Eva", 7, 8), suggestion("Eva", 7, 8, " ")))
  expect result.changes == Map.of_pairs([(span(3, 13), "gato muy negro")])
  expect result.spans() == [span(3, 13), span(3, 13), span(3, 13)]
}

test "an insertion between identical suggestions conflicts with them" {
  at = each(7, 8)
  result = merged_with_joined_pair(suggestion("Eva", at, at, ","))
  expect result.fates() == [:conflict(1), :conflict(1), :conflict(1)]
  expect result.spans() == [span(3, 7), span(at, at), span(8, 13)]
}

test "an insertion at either end of a joined change is only a neighbor" {
  at = each(3, 13)
  expect merged_with_joined_pair(suggestion("Eva", at, at, ",")).fates()
    == [:change, :change, :change]
}

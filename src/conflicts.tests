import ./helpers { span }

fn found(spans: [Span]) -> List<Int?> { find(spans.map(each => Footprint.of(each))) }

test "a chain of overlaps is one conflict" {
  expect found([span(0, 3), span(2, 5), span(4, 6), span(6, 7), span(8, 9), span(8, 9)])
    == [1, 1, 1, none, 2, 2]
}

test "a long rewrite conflicts with each short one inside it" {
  expect found([span(0, 9), span(1, 2), span(4, 4), span(7, 9)]) == [1, 1, 1, 1]
}

test "insertions conflict at one point, but not at the edges of a rewrite" {
  expect found([span(2, 2), span(2, 2), span(2, 4)]) == [1, 1, none]
  expect found([span(2, 2), span(2, 4), span(4, 4)]) == [none, none, none]
}

expect found([]).is_empty()

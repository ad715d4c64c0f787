import ./helpers { span }

fn piece(start: Size, end: Size, anchors: [Size]) -> Piece {
  Piece { span: span(start, end), anchors }
}

test "anchors that partly overlap share the piece in the middle" {
  expect divide(9, [span(1, 5), span(3, 8)])
    == [piece(0, 1, []), piece(1, 3, [0]), piece(3, 5, [0, 1]), piece(5, 8, [1]), piece(8, 9, [])]
}

test "anchors on the same passage are grouped, and neighbors stay apart" {
  expect divide(4, [span(0, 2), span(2, 4), span(0, 2)]) == [piece(0, 2, [0, 2]), piece(2, 4, [1])]
}

test "a point divides the anchor that it's in" {
  expect divide(4, [span(0, 4), span(2, 2), span(4, 4)])
    == [piece(0, 2, [0]), piece(2, 2, [1]), piece(2, 4, [0]), piece(4, 4, [2])]
}

expect divide(3, []) == [piece(0, 3, [])]
expect divide(0, []).is_empty()
expect divide(0, [span(0, 0)]) == [piece(0, 0, [0])]

// Divides a story into pieces, so that overlapping anchors become separate ones.
import ./span { Span }

// A stretch or a point of the story, and the indexes of the anchors that cover it, in order.
pub data Piece { span: Span, anchors: List<Size> }

// Returns the whole story as pieces, in order, cut only where an anchor starts or ends.
pub fn divide(letter_count: Size, anchors: [Span]) -> List<Piece> {
  require anchors.all(anchor => anchor.end <= letter_count)

  spans = cut(letter_count, anchors)
  var pieces = spans.map(span => Piece { span, anchors: [] })
  for index, anchor in anchors {
    var at = spans.partition_point(span => span.start < anchor.start)
    while at < spans.size and spans[at].end <= anchor.end {
      if anchor.covers(spans[at]) { pieces[at].anchors.push(index) }
      at += 1
    }
  }

  pieces
}

fn cut(letter_count: Size, anchors: [Span]) -> List<Span> {
  var is_edge = List.filled(letter_count + 1, false)
  var has_point = List.filled(letter_count + 1, false)
  is_edge[letter_count] = true
  for anchor in anchors {
    is_edge[anchor.start] = true
    is_edge[anchor.end] = true
    if anchor.is_point() { has_point[anchor.start] = true }
  }

  var spans = List<Span>(), start = 0
  for at in 0..letter_count + 1 {
    if not is_edge[at] { continue }
    if start < at { spans.push(Span { start, end: at }) }
    if has_point[at] { spans.push(Span { start: at, end: at }) }
    start = at
  }

  spans
}

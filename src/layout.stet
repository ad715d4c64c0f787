// Divides a story into pieces, so that overlapping anchors become separate ones.
import ./span { Span }

// A stretch or a point of the story, and the indexes of the anchors that cover it, in order.
pub data Piece { span: Span, anchors: List<Size> }

// The spans run from the story's start to `end`, and each starts where the one before it ends.
pub spec fn tiles(spans: [Span], end: Int) -> Bool {
  if spans.is_empty() { return end == 0 }
  spans[0].start == 0
    and spans[spans.size - 1].end == end
    and every i in 1..spans.size { spans[i - 1].end == spans[i].start }
}

// No two share a letter or a point.
pub spec fn are_separate(spans: [Span]) -> Bool {
  every j in 0..spans.size {
    every i in 0..j { spans[i].end <= spans[j].start and spans[i] != spans[j] }
  }
}

// No anchor starts or ends inside a span, and each one that's a point is among them.
pub spec fn respect(spans: [Span], anchors: [Span]) -> Bool {
  every anchor in anchors {
    (if anchor.is_point() { spans.has(anchor) }) and every span in spans {
      not (span.start < anchor.start < span.end) and not (span.start < anchor.end < span.end)
    }
  }
}

pub spec fn is_edge_of_any(anchors: [Span], at: Int) -> Bool {
  any anchor in anchors { anchor.start == at or anchor.end == at }
}

// The story is only cut where an anchor starts or ends, and has only the points that are anchors.
pub spec fn have_no_needless_cut(spans: [Span], anchors: [Span]) -> Bool {
  every span in spans {
    if span.is_point() {
      anchors.has(span)
    } else {
      span.start == 0 or is_edge_of_any(anchors, span.start)
    }
  }
}

// Of two pieces in a row, at least one is marked.
pub spec fn keep_plain_text_whole(pieces: [Piece]) -> Bool {
  every p in 1..pieces.size {
    not pieces[p - 1].anchors.is_empty() or not pieces[p].anchors.is_empty()
  }
}

// The anchor is on a piece that starts where it does, and on each that has one of its letters.
pub spec fn is_shown(pieces: [Piece], index: Size, anchor: Span) -> Bool {
  (any piece in pieces {
    piece.span.start == anchor.start and piece.anchors.has(index)
  })
    and every piece in pieces {
      if max(piece.span.start, anchor.start) < min(piece.span.end, anchor.end) {
        piece.anchors.has(index)
      }
    }
}

// Returns the whole story as pieces, in order, cut only where an anchor starts or ends.
pub fn divide(letter_count: Size, anchors: [Span]) -> List<Piece> {
  require anchors.all(anchor => anchor.end <= letter_count)
  claim tiles(result.map(piece => piece.span), letter_count)
  claim are_separate(result.map(piece => piece.span))
  claim respect(result.map(piece => piece.span), anchors)
  claim have_no_needless_cut(result.map(piece => piece.span), anchors)
  claim keep_plain_text_whole(result)
  claim every i, anchor in anchors { is_shown(result, i, anchor) }
  claim every piece in result {
    every i in piece.anchors { i < anchors.size }
  }

  claim every piece in result {
    every i in 0..anchors.size { piece.anchors.has(i) == anchors[i].covers(piece.span) }
  }

  spans = cut(letter_count, anchors)
  var pieces = spans.map(span => Piece { span, anchors: [] })
  for index, anchor in anchors {
    invariant every p in 0..spans.size {
      every i in 0..anchors.size {
        pieces[p].anchors.has(i) == (i < index and anchors[i].covers(spans[p]))
      }
    }

    var at = spans.partition_point(span => span.start < anchor.start)
    while at < spans.size and spans[at].end <= anchor.end {
      invariant every p in 0..spans.size { pieces[p].span == spans[p] }

      if anchor.covers(spans[at]) { pieces[at].anchors.push(index) }
      at += 1
    }
  }

  prove every p in 1..spans.size {
    any anchor in anchors { anchor.covers(spans[p - 1]) or anchor.covers(spans[p]) }
  }

  prove every anchor in anchors {
    any span in spans { span.start == anchor.start and anchor.covers(span) }
  } by {
    an_anchor_starts_a_piece(spans, letter_count, anchors, anchor)
  }

  pieces
}

fn cut(letter_count: Size, anchors: [Span]) -> List<Span> {
  claim tiles(result, letter_count), are_separate(result), respect(result, anchors)
  claim have_no_needless_cut(result, anchors)

  var is_edge = List.filled(letter_count + 1, false)
  var has_point = List.filled(letter_count + 1, false)
  is_edge[letter_count] = true
  for index, anchor in anchors {
    invariant is_edge.size == letter_count + 1
      and has_point.size == letter_count + 1
      and is_edge[letter_count]
    invariant every done in anchors[..index] {
      done.end <= letter_count
        and is_edge[done.start]
        and is_edge[done.end]
        and (if done.is_point() { has_point[done.start] })
    }

    invariant every at in 0..letter_count + 1 {
      (if is_edge[at] { at == letter_count or is_edge_of_any(anchors, at) })
        and (if has_point[at] {
          any each in anchors { each.start == at and each.end == at }
        })
    }

    is_edge[anchor.start] = true
    is_edge[anchor.end] = true
    if anchor.is_point() { has_point[anchor.start] = true }
  }

  var spans = List<Span>(), start = 0
  for at in 0..letter_count + 1 {
    invariant 0 <= start <= at and tiles(spans, start) and are_separate(spans)
    invariant every span in spans { span.end <= start and span.end < at }
    invariant every span in spans {
      every inner in span.start + 1..span.end { not is_edge[inner] }
    }

    invariant every anchor in anchors {
      if anchor.is_point() and anchor.start < at { spans.has(anchor) }
    }

    invariant have_no_needless_cut(spans, anchors) and (start == 0 or is_edge[start])

    if not is_edge[at] { continue }
    if start < at { spans.push(Span { start, end: at }) }
    if has_point[at] { spans.push(Span { start: at, end: at }) }
    start = at
  }

  spans
}

// An anchor that no other starts or ends inside is one whole piece.
pub proof fn is_left_whole(spans: [Span], end: Int, anchors: [Span], anchor: Span) {
  require tiles(spans, end), respect(spans, anchors), have_no_needless_cut(spans, anchors)
  require anchors.has(anchor), anchor.end <= end
  require every other in anchors {
    not anchor.surrounds(other.start) and not anchor.surrounds(other.end)
  }

  claim spans.has(anchor)
}

proof fn an_anchor_starts_a_piece(spans: [Span], end: Int, anchors: [Span], anchor: Span) {
  require tiles(spans, end), respect(spans, anchors), anchors.has(anchor), anchor.end <= end
  claim any span in spans { span.start == anchor.start and anchor.covers(span) }
}

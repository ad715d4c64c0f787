// Finds the proposals that compete for the same text.
import ./span { Span }

// The places that a proposal needs to itself. Place 2n is the gap before letter n, and place 2n + 1
// is that letter. Unlike a span, this can hold both a word and an insertion at its edge.
pub data Footprint { first: Int, last: Int } where 0 <= first <= last

// An insertion needs its gap. Any other rewrite needs its letters, and the gaps between them.
pub fn Footprint.of(span: Span) -> Footprint {
  if span.is_point() {
    return Footprint { first: 2 * span.start, last: 2 * span.start }
  }

  Footprint { first: 2 * span.start + 1, last: 2 * span.end - 1 }
}

pub fn Footprint.hull(self, other: Footprint) -> Footprint {
  Footprint { first: min(@first, other.first), last: max(@last, other.last) }
}

pub spec fn overlap(a: Footprint, b: Footprint) -> Bool { a.first <= b.last and b.first <= a.last }

pub proof fn footprints_overlap_when_spans_clash(a: Span, b: Span) {
  claim overlap(Footprint.of(a), Footprint.of(b)) == a.clashes_with(b)
}

// Takes footprints in order, and returns the number of each one's conflict, or none if it overlaps
// no other. Those that overlap, directly or through others, get the same number, counting from 1.
pub fn find(footprints: [Footprint]) -> List<Int?> {
  proved require every j in 0..footprints.size {
    every i in 0..j { footprints[i].first <= footprints[j].first }
  }

  claim result.size == footprints.size

  // Neither of two rivals is favored.
  claim every j in 0..footprints.size {
    every i in 0..j {
      if overlap(footprints[i], footprints[j]) { result[i] is not none and result[i] == result[j] }
    }
  }

  // None is in a conflict without a rival.
  claim every i in 0..footprints.size {
    if result[i] is not none {
      any j in 0..footprints.size { i != j and overlap(footprints[i], footprints[j]) }
    }
  }

  var numbers = List<Int?>(), count = 0
  var reach = -1  // This is the furthest place so far.
  for index, footprint in footprints {
    invariant every i in 0..index { footprints[i].last <= reach }
    invariant reach == -1 or any i in 0..index { footprints[i].last == reach }

    // Since they're in order, one that overlaps any later one overlaps the next.
    overlaps_earlier = footprint.first <= reach
    overlaps_later = index + 1 < footprints.size and footprints[index + 1].first <= footprint.last
    if overlaps_later and not overlaps_earlier { count += 1 }
    numbers.push(if overlaps_earlier or overlaps_later { count } else { none })
    reach = max(reach, footprint.last)
  }

  numbers
}

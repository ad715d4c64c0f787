// Finds the proposals that compete for the same text.
import ./span { Span }

// Takes spans in order, and returns the number of each one's conflict, or none if it clashes with
// no other. Spans that clash, directly or through others, get the same number, counting from 1.
pub fn find(spans: [Span]) -> List<Int?> {
  require spans.map(span => (span.start, span.end)).is_sorted()

  var numbers = List<Int?>(), count = 0
  var reach = 0  // This is the furthest end so far.
  for index, span in spans {
    // Since they're in order, a span that clashes with any later one clashes with the next.
    clashes_earlier = index > 0 and (span.start < reach or span == spans[index - 1])
    clashes_later = index + 1 < spans.size and span.clashes_with(spans[index + 1])
    if clashes_later and not clashes_earlier { count += 1 }
    numbers.push(if clashes_earlier or clashes_later { count } else { none })
    reach = max(reach, span.end)
  }

  numbers
}

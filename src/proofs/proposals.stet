part of proposals

// The proposal is one mark, as its reader wrote it.
spec fn Proposal.is_just(self, marks: [Mark]) -> Bool {
  @marks.size == 1
    and @marks[0] < marks.size
    and @span == marks[@marks[0]].span
    and @footprint == Footprint.of(@span)
    and marks[@marks[0]].kind is :suggestion(replacement)
    and @replacement == replacement
}

// The effect makes one text out of the other, and keeps all that it can, at the start first.
spec fn Effect.spells(self, before: [u8], after: [u8]) -> Bool {
  opaque
  kept = @to - @from
  @at <= before.size
    and @from <= @to <= before.size
    and after.size == @at + @inserted.size + kept
    and (every i in 0..@at { before[i] == after[i] })
    and (every i in 0..@inserted.size { @inserted[i] == after[@at + i] })
    and (every i in 0..kept { before[@to - 1 - i] == after[after.size - 1 - i] })
    and (@at == min(before.size, after.size) or before[@at] != after[@at])
    and (@from == 0
      or @inserted.is_empty()
      or before[@to - 1 - kept] != after[after.size - 1 - kept])
}

// And it only draws on the last line breaks if the two texts differ in nothing else.
spec fn Effect.turns(self, before: [u8], after: [u8]) -> Bool {
  opaque
  body = before.trim_end_chars(line_break_bytes)
  @spells(before, after)
    and @to == if after.trim_end_chars(line_break_bytes) == body { before.size } else { body.size }
}

proof fn effects_tell_readings_apart(
  before: [u8],
  a: Effect,
  after_a: [u8],
  b: Effect,
  after_b: [u8],
) {
  about a.turns(before, after_a), b.turns(before, after_b)

  require a.turns(before, after_a), b.turns(before, after_b)

  claim (a == b) == (after_a == after_b)
}

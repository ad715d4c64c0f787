part of proposals

// The proposal is one mark, as its reader wrote it.
spec fn Proposal.is_just(self, marks: [Mark]) -> Bool {
  @marks.size == 1
    and @marks[0] < marks.size
    and @span == marks[@marks[0]].span
    and @footprint == Footprint.of(@span)
    and marks[@marks[0]].kind is :suggestion(replacement)
    and @replacement == replacement
}

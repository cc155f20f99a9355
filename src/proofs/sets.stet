part of sets

proof fn merging_leaves_no_gap(
  parts: [LiftSet],
  turn: Turn,
  rep: Rep,
  reps: [Rep],
  rest: Duration,
) {
  require is_merged(reps, parts, rep)
  require every part in parts {
    is_unbroken(part.reps, rest) and part.is_near(turn, rep, rest)
  }

  claim is_unbroken(reps, rest)
}

proof fn merging_keeps_apart(
  parts: [LiftSet],
  rep: Rep,
  grown: LiftSet,
  other: LiftSet,
  rest: Duration,
) {
  require is_merged(grown.reps, parts, rep), not other.is_near(grown.turn, rep, rest)
  require every part in parts { part.turn == grown.turn and are_apart(part, other, rest) }
  claim are_apart(grown, other, rest) and are_apart(other, grown, rest)
}

part of sets

proof fn merging_leaves_no_gap(
  parts: [LiftSet],
  turn: Turn,
  rep: Rep,
  visit: Visit,
  reps: [Rep],
  rest: Duration,
) {
  require is_merged(reps, parts, rep)
  require every part in parts {
    is_unbroken(part.reps, rest) and part.is_near(turn, rep, visit, rest)
  }

  claim is_unbroken(reps, rest)
}

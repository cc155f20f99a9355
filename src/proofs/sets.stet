part of sets

proof fn merging_leaves_no_gap(
  parts: [LiftSet],
  turn: Turn,
  rep: Rep,
  visit: Visit,
  reps: [Rep],
  rest: Duration,
) {
  require is_merged(reps, parts, rep)
  require every part in parts {
    is_unbroken(part.reps, rest) and part.is_near(turn, rep, visit, rest)
  }

  claim is_unbroken(reps, rest)
}

// A set that lay between the repetition and one of the parts would have been near it too.
proof fn merging_keeps_apart(
  parts: [LiftSet],
  turn: Turn,
  rep: Rep,
  visit: Visit,
  grown: LiftSet,
  other: LiftSet,
  rest: Duration,
) {
  require is_merged(grown.reps, parts, rep), grown.turn.is_like(turn), visit.has(rep)
  require not other.is_near(turn, rep, visit, rest)
  require every each in other.reps { each.is_clear_of(rep) }
  require every part in parts {
    part.is_near(turn, rep, visit, rest) and are_apart(part, other)
  }

  claim are_apart(grown, other) and are_apart(other, grown)
}

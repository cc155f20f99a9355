part of sets

proof fn merging_leaves_no_gap(
  parts: [LiftSet],
  turn: Turn,
  rep: Rep,
  visit: Visit,
  reps: [Rep],
  rest: Duration,
) {
  require is_merged(reps, parts, rep)
  require every part in parts {
    is_unbroken(part.reps, rest) and part.is_near(turn, rep, visit, rest)
  }

  claim is_unbroken(reps, rest)
}

// A set that lay between the repetition and one of the parts would have been near it too.
proof fn merging_keeps_apart(
  parts: [LiftSet],
  turn: Turn,
  rep: Rep,
  visit: Visit,
  grown: LiftSet,
  other: LiftSet,
  rest: Duration,
) {
  require is_merged(grown.reps, parts, rep), grown.turn.is_like(turn), visit.has(rep)
  require not other.is_near(turn, rep, visit, rest)
  require every each in other.reps { each.is_clear_of(rep) }
  require every part in parts {
    part.is_near(turn, rep, visit, rest) and are_apart(part, other)
  }

  claim are_apart(grown, other) and are_apart(other, grown)
}

spec fn are_same_sets(sets: [LiftSet], others: [LiftSet]) -> Bool {
  sets.size == others.size and every index, set in sets { set.is_same_as(others[index]) }
}

proof fn keeping_old_sets_changes_nothing(
  sets: [LiftSet],
  groups: [LiftSet],
  before: [LiftSet],
  changes: Changes,
) {
  require are_same_sets(sets, groups)
  require are_extents_not_in(changes.voided, before, groups)
  require are_credits_not_in(changes.credits, groups, before)
  require every index, set in groups {
    set.is_fresh()
      and if set.is_among(before) { before.has(sets[index]) } else { sets[index] == set }
  }

  claim changes.lead_to(sets, before)
}

proof fn same_sets_are_grouped_alike(
  sets: [LiftSet],
  others: [LiftSet],
  members: [Member],
  corrections: CorrectionHistory,
  rest: Duration,
) {
  require are_same_sets(sets, others), are_linked(others, members, corrections, rest)
  require are_grouped(others, rest), are_made_of(others, members)
  claim are_grouped(sets, rest) and are_made_of(sets, members)
  claim are_linked(sets, members, corrections, rest)

  prove every turn: Turn {
    every rep: Rep { owns(sets, turn, rep) == owns(others, turn, rep) }
  }

  prove every rep: Rep {
    every other: Rep {
      are_together(sets, rep, other) == are_together(others, rep, other)
    }
  }
}

// Two repetitions that are in different sets have neighbors between them that are too.
pub proof fn parting_is_between_neighbors(
  sets: [LiftSet],
  turn: Turn,
  rep: Rep,
  later: Rep,
  rest: Duration,
) {
  require are_grouped(sets, rest), are_parted(sets, turn, rep, later, rest), rep.start < later.start
  require every set in sets {
    every other in sets {
      set == other or every each in set.reps { not other.reps.has(each) }
    }
  }

  claim any one: Rep {
    any other: Rep {
      are_neighbors(sets, turn, one, other)
        and not are_together(sets, one, other)
        and rep.start <= one.start < other.start <= later.start
        and other.start - one.end <= rest
    }
  }

  if sets.first_where(set => set.turn.is_like(turn) and set.reps.has(rep)) is some(own) {
    one = own.reps[own.reps.size - 1]
    following = sets.filter(set => set.turn.is_like(turn) and one.end <= set.reps[0].start)
    prove any set in following { set.reps.has(later) }
    if following.min_by(set => set.reps[0].end) is some(next) {
      other = next.reps[0]
      prove are_neighbors(sets, turn, one, other)
      prove not are_together(sets, one, other)
      prove rep.start <= one.start < other.start <= later.start and other.start - one.end <= rest
    }
  }
}

// Groups a rack's repetitions again after a correction, and works out which sets have changed.
part of sets

// A credited repetition that's out of its set. `set_start` is when that set began, or else the
// repetition's own start, if the correction covers it.
pub data Member { turn: Turn, rep: Rep, set_start: Moment }

pub fn Member.new(turn: Turn, rep: Rep) -> Member { Member { turn, rep, set_start: rep.start } }

// What a coach needs in order to remove a set's lines.
pub data Extent { turn: Turn, start: Moment, end: Moment }

// The sets that are no more, and the repetitions of those that are new. Both are in the order that
// the sets were measured.
pub data Changes { voided: List<Extent>, credits: List<Credit> }

pub spec fn times_listed(members: [Member], rep: Rep) -> Int {
  members.count(member => member.rep == rep)
}

// The sets have just the members' repetitions, as often as they're listed and with the same owners.
pub spec fn are_made_of(sets: [LiftSet], members: [Member]) -> Bool {
  (every rep: Rep { times_held(sets, rep) == times_listed(members, rep) })
    and (every member in members { owns(sets, member.turn, member.rep) })
    and every set in sets {
      every rep in set.reps {
        any member in members { member.rep == rep and member.turn.is_like(set.turn) }
      }
    }
}

// Each member shares a set with its previous neighbor exactly if it follows it.
pub spec fn are_linked(
  sets: [LiftSet],
  members: [Member],
  corrections: CorrectionHistory,
  rest: Duration,
) -> Bool {
  every member in members {
    every previous: Rep {
      if are_neighbors(sets, member.turn, previous, member.rep) {
        are_together(sets, previous, member.rep) == member.follows(previous, corrections, rest)
      }
    }
  }
}

// It has yet to be reported, and won't be as a revision.
pub spec fn LiftSet.is_fresh(self) -> Bool { @grew_at is not none and @reported_at is none }

pub spec fn Member.is_from(self, sets: [LiftSet]) -> Bool {
  any set in sets {
    set.turn == @turn and set.reps.has(@rep) and set.reps[0].start == @set_start
  }
}

pub fn members_of(sets: [LiftSet]) -> List<Member> {
  claim are_made_of(sets, result) and every member in result { member.is_from(sets) }

  sets.flat_map(set => set.reps.map(rep => Member {
    turn: set.turn,
    rep,
    set_start: set.reps[0].start,
  }))
}

// Just the sets that have gone since `before` are voided, and just the new ones' repetitions are
// credited, once each. Any other set is as it was.
pub spec fn Changes.lead_to(self, sets: [LiftSet], before: [LiftSet]) -> Bool {
  are_extents_not_in(@voided, before, sets)
    and are_credits_not_in(@credits, sets, before)
    and every set in sets {
      if set.is_among(before) { before.has(set) } else { set.is_fresh() }
    }
}

spec fn are_extents_not_in(extents: [Extent], sets: [LiftSet], others: [LiftSet]) -> Bool {
  (every set in sets { set.is_among(others) or extents.has(set.extent()) })
    and every extent in extents {
      any set in sets { not set.is_among(others) and extent == set.extent() }
    }
}

spec fn are_credits_not_in(credits: [Credit], sets: [LiftSet], others: [LiftSet]) -> Bool {
  (every rep: Rep {
    credits.count(credit => credit.rep == rep)
      == sets.sum(set => if set.is_among(others) { 0 } else { set.reps.count_of(rep) })
  })
    and every credit in credits {
      any set in sets { not set.is_among(others) and credit.replays(set) }
    }
}

// It has the set's owner, the repetition's place in it, and a warning if that's the first to drop.
spec fn Credit.replays(self, set: LiftSet) -> Bool {
  @turn == set.turn
    and 1 <= @number <= set.reps.size
    and @rep == set.reps[@number - 1]
    and @slowdown.warns_in_order(set.reps, @number - 1)
}

// Replaces the sets with those that the members make. One that comes out the same is kept as it
// was, so coaches hear no more of it than they would have.
pub fn regroup(
  edit sets: List<LiftSet>,
  take members: List<Member>,
  corrections: CorrectionHistory,
  rest: Duration,
  now: Moment,
) -> Changes {
  proved require every member in members {
    times_listed(members, member.rep) <= 1
      and every other in members { member.rep.is_clear_of(other.rep) }
  }

  claim are_grouped(sets, rest) and are_made_of(sets, old members)
  claim are_linked(sets, old members, corrections, rest)
  claim result.lead_to(sets, old sets)

  members.sort_by(member => member.rep.end)
  groups = group(members, corrections, rest, now)

  changes = Changes { voided: extents_not_in(sets, groups), credits: credits_not_in(groups, sets) }

  spec before = sets
  sets = groups.map(set => sets.first_where(was => was.is_same_as(set)) else set)
  proof keeping_old_sets_changes_nothing(sets, groups, before, changes)
  proof same_sets_are_grouped_alike(sets, groups, members, corrections, rest)
  changes
}

fn extents_not_in(sets: [LiftSet], others: [LiftSet]) -> List<Extent> {
  claim are_extents_not_in(result, sets, others)

  var extents = sets.filter(set => not set.is_among(others)).map(set => set.extent())
  extents.sort_by(extent => extent.start)
  extents
}

fn credits_not_in(sets: [LiftSet], others: [LiftSet]) -> List<Credit> {
  claim are_credits_not_in(result, sets, others)

  var credits = List<Credit>()
  for set in sets {
    if not set.is_among(others) { credits.append(set.credits()) }
  }

  credits
}

// The members are in the order they were measured, and so are the sets.
fn group(
  members: [Member],
  corrections: CorrectionHistory,
  rest: Duration,
  now: Moment,
) -> List<LiftSet> {
  proved require every later in 0..members.size {
    every earlier in 0..later { members[earlier].rep.end <= members[later].rep.start }
  }

  claim are_grouped(result, rest) and are_made_of(result, members)
  claim are_linked(result, members, corrections, rest)
  claim every set in result { set.is_fresh() }

  var sets = List<LiftSet>()
  for index, member in members {
    invariant are_in_order(sets, rest) and are_made_of(sets, members[..index])
    invariant every set in sets { set.is_fresh() }

    // A later member can't come between two neighbors, so a link that's made is final.
    invariant are_linked(sets, members[..index], corrections, rest)

    place(edit sets, member, corrections, rest, now)
  }

  sets
}

spec fn are_in_order(sets: [LiftSet], rest: Duration) -> Bool {
  (every set in sets { is_unbroken(set.reps, rest) }) and every later in 0..sets.size {
    every earlier in 0..later {
      if sets[earlier].turn.is_like(sets[later].turn) { precedes(sets[earlier], sets[later]) }
    }
  }
}

// Puts a member at the end of its owner's last set, or else in a new one.
fn place(
  edit sets: List<LiftSet>,
  member: Member,
  corrections: CorrectionHistory,
  rest: Duration,
  now: Moment,
) {
  proved require are_in_order(sets, rest) and every set in sets {
    set.is_fresh() and every rep in set.reps { rep.end <= member.rep.start }
  }

  claim are_in_order(sets, rest) and every set in sets { set.is_fresh() }
  claim every rep: Rep {
    times_held(sets, rep) == times_held(old sets, rep) + if rep == member.rep { 1 } else { 0 }
  }

  claim every turn: Turn {
    every rep: Rep {
      owns(sets, turn, rep)
        == (owns(old sets, turn, rep) or (rep == member.rep and member.turn.is_like(turn)))
    }
  }

  claim every rep: Rep {
    every other: Rep {
      rep == member.rep
        or other == member.rep
        or are_together(sets, rep, other) == are_together(old sets, rep, other)
    }
  }

  claim every previous: Rep {
    if are_neighbors(sets, member.turn, previous, member.rep) {
      are_together(sets, previous, member.rep) == member.follows(previous, corrections, rest)
    }
  }

  Member { turn, rep, .. } = member

  // A set that ended long enough ago has no more waiting to do.
  grew_at = if now - rep.end > rest + grace { rep.end } else { now }
  if sets.find_last_where(set => set.turn.is_like(turn)) is some(index)
      and member.follows(sets[index].last_rep(), corrections, rest) {
    sets[index].append(turn, rep, grew_at)
  } else {
    sets.push(LiftSet { turn, reps: [rep], grew_at, reported_at: none })
  }
}

fn LiftSet.append(edit self, turn: Turn, rep: Rep, grew_at: Moment) {
  proved require every each in @reps { each.end <= rep.start }
  claim @reps == old @reps + [rep] and @grew_at == grew_at and @reported_at == old @reported_at
  claim @turn == if turn.from < (old @turn).from { turn } else { old @turn }

  if turn.from < @turn.from { @turn = turn }
  @reps.push(rep)
  @grew_at = grew_at
}

// Whether the member shares a set with the previous repetition of its athlete, rack and load. Stays
// have no say here, since a step-in has either parted the two already or came too late to.
fn Member.follows(self, previous: Rep, corrections: CorrectionHistory, rest: Duration) -> Bool {
  @rep.start - previous.end <= rest
    and (@set_start <= previous.start or corrections.links(previous, @rep))
}

fn LiftSet.is_same_as(self, other: LiftSet) -> Bool {
  @reps == other.reps and @turn.is_like(other.turn)
}

fn LiftSet.is_among(self, sets: [LiftSet]) -> Bool { sets.any(set => set.is_same_as(self)) }

fn LiftSet.extent(self) -> Extent {
  Extent { turn: @turn, start: @reps[0].start, end: @last_rep().end }
}

// The set's repetitions, as if they had just arrived in order.
fn LiftSet.credits(self) -> List<Credit> {
  claim every credit in result { credit.replays(self) }

  claim every rep: Rep {
    result.count(credit => credit.rep == rep) == @reps.count_of(rep)
  }

  slowdowns = drops.replay(@reps)
  List.filled_by(@reps.size, index => Credit {
    turn: @turn,
    rep: @reps[index],
    number: index + 1,
    slowdown: slowdowns[index],
  })
}

// Groups a rack's repetitions again after a correction, and works out which sets have changed.
part of sets

// A credited repetition that's out of its set. `set_start` is when that set began, or else the
// repetition's own start, if the correction covers it.
pub data Member { turn: Turn, rep: Rep, set_start: Moment }

pub fn Member.new(turn: Turn, rep: Rep) -> Member { Member { turn, rep, set_start: rep.start } }

// What a coach needs in order to remove a set's lines.
pub data Extent { turn: Turn, start: Moment, end: Moment }

// The sets that are no more, and the repetitions of those that are new. Both are in the order that
// the sets were measured.
pub data Changes { voided: List<Extent>, credits: List<Credit> }

pub fn members_of(sets: [LiftSet]) -> List<Member> {
  sets.flat_map(set => set.reps.map(rep => Member {
    turn: set.turn,
    rep,
    set_start: set.reps[0].start,
  }))
}

// Replaces the sets with those that the members make. One that comes out the same is kept as it
// was, so coaches hear no more of it than they would have.
pub fn regroup(
  edit sets: List<LiftSet>,
  take members: List<Member>,
  corrections: Corrections,
  rest: Duration,
  now: Moment,
) -> Changes {
  members.sort_by(member => member.rep.end)
  groups = group(members, corrections, rest, now)

  var voided = sets.filter_map(set => if set.is_among(groups) { none } else { set.extent() })
  voided.sort_by(extent => extent.start)
  credits = groups.flat_map(set => if set.is_among(sets) { [] } else { set.credits() })
  sets = groups.map(set => sets.first_where(was => was.is_same_as(set)) else set)
  Changes { voided, credits }
}

// The members are in the order they were measured, and so are the sets.
fn group(
  members: [Member],
  corrections: Corrections,
  rest: Duration,
  now: Moment,
) -> List<LiftSet> {
  var sets = List<LiftSet>()
  for member in members {
    Member { turn, rep, .. } = member

    // A set that ended long enough ago has no more waiting to do.
    grew_at = if now - rep.end > rest + grace { rep.end } else { now }
    if edit sets.last_where(set => set.turn.is_like(turn)) is some(set)
        and member.follows(set.last_rep(), corrections, rest) {
      if turn.from < set.turn.from { set.turn = turn }
      set.reps.push(rep)
      set.grew_at = grew_at
    } else {
      sets.push(LiftSet { turn, reps: [rep], grew_at, reported_at: none })
    }
  }

  sets
}

// Whether the member shares a set with the previous repetition of its athlete, rack and load. Stays
// have no say here, since a step-in has either parted the two already or came too late to.
fn Member.follows(self, previous: Rep, corrections: Corrections, rest: Duration) -> Bool {
  @rep.start - previous.end <= rest
    and (@set_start <= previous.start or corrections.links(previous, @rep))
}

fn LiftSet.is_same_as(self, other: LiftSet) -> Bool {
  @reps == other.reps and @turn.is_like(other.turn)
}

fn LiftSet.is_among(self, sets: [LiftSet]) -> Bool { sets.any(set => set.is_same_as(self)) }

fn LiftSet.extent(self) -> Extent {
  Extent { turn: @turn, start: @reps[0].start, end: @last_rep().end }
}

// The set's repetitions, as if they had just arrived in order.
fn LiftSet.credits(self) -> List<Credit> {
  slowdowns = drops.replay(@reps)
  List.filled_by(@reps.size, index => Credit {
    turn: @turn,
    rep: @reps[index],
    number: index + 1,
    slowdown: slowdowns[index],
  })
}

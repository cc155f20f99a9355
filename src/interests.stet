// What one coach has asked for, and so which events they're told about.
import ./drops { Fall, Threshold }
import ./events { Event }
import ./hints { Hint }
import ./lifting { Name, Refusal, Rep, Turn }
import ./ownership { Doubt }
import ./quotas
import ./sets { Credit, Extent, Summary }

// What a coach wants to hear about one athlete.
pub data Interest { reps: Bool = false, sets: Bool = false, drop: Threshold? = none }

// `since` is when the coach last chose a different threshold for the athlete.
pub data Following { interest: Interest, since: Moment }

pub data Interests { athletes: Map<Name, Following> = Map(), unassigned: Bool = false }

pub type Request = follow(Name, Interest) | unfollow(Name) | want_unassigned(Bool)

// Returns the threshold that a request gives, unless the coach already has it for that athlete.
pub fn Interests.new_threshold(self, request: Request) -> (Name, Threshold)? {
  :follow(athlete, interest) = request else return none
  if interest.drop == @athletes.get(athlete)?.interest.drop { return none }
  (athlete, try interest.drop)
}

pub fn Interests.apply(edit self, request: Request, now: Moment) {
  // A request changes just what it names, and one that's refused changes nothing.
  spec before = old self
  claim fails
    == (request is :follow(athlete, _)
      and before.athletes.size >= 1000
      and not before.athletes.has(athlete))
  claim if fails { identical(self, before) }
  claim if succeeds {
    every name: Name {
      @athletes.get(name) == match request {
        :follow(athlete, interest) if athlete == name => match before.athletes.get(name) {
          some(was) if was.interest.drop == interest.drop => some(Following { ..was, interest })
          else => some(Following { interest, since: now })
        }
        :unfollow(athlete) if athlete == name => none
        else => before.athletes.get(name)
      }
    }
  }

  claim @unassigned
    == if request is :want_unassigned(is_wanted) { is_wanted } else { before.unassigned }

  match request {
    :follow(athlete, interest) => {
      is_full = @athletes.size >= quotas.max_athletes_per_coach
      if is_full and not @athletes.has(athlete) { fail Refusal.full }
      edit following = @athletes.get_or_insert(athlete, Following { interest, since: now })
      if following.interest.drop != interest.drop { following.since = now }
      following.interest = interest
    }
    :unfollow(athlete) => _ = @athletes.swap_remove(athlete)
    :want_unassigned(is_wanted) => @unassigned = is_wanted
  }
}

// One line for one coach.
pub type Notice =
  | rep(Credit)
  | drop(Turn, Fall)
  | set(Summary)
  | void(Extent)
  | settled(rack: Name, rep: Rep)
  | unassigned(rack: Name, rep: Rep, doubt: Doubt, hint: Hint?)

spec fn Interests.asks_for(self, notice: Notice) -> Bool {
  match notice {
    :rep(credit) =>
      @athletes.get(credit.turn.athlete) is some(following) and following.interest.reps
    :set(set) => @athletes.get(set.turn.athlete) is some(following) and following.interest.sets
    :void(set) => @athletes.has(set.turn.athlete)
    :settled(_, _) => @unassigned
    :drop(turn, fall) => @athletes.get(turn.athlete) is some(following)
      and following.interest.drop is some(threshold)
      and drops.is_drop(fall.best, fall.rep.speed, threshold)
    :unassigned(_, _, _, hint) => @unassigned
      and if hint is some(seen) { @athletes.has(seen.athlete) }
  }
}

// Any coach may hear of an unassigned repetition, but of no athlete that they don't follow.
fn Interests.visible(self, hint: Hint?) -> Hint? {
  claim result == if hint is some(seen) and @athletes.has(seen.athlete) { hint } else { none }

  if @athletes.has((try hint).athlete) { hint } else { none }
}

pub fn Interests.notices(self, event: Event) -> List<Notice> {
  // A coach is sent nothing that they didn't ask for, and misses nothing that they did.
  claim every notice in result { @asks_for(notice) }
  claim match event {
    :credited(credit, _) => result.has(:rep(credit)) == @asks_for(:rep(credit))
    :finished(set) => result.has(:set(set)) == @asks_for(:set(set))
    :voided(set) => result.has(:void(set)) == @asks_for(:void(set))
    :unassigned(rack, rep, doubt, hint) =>
      result.has(:unassigned(rack, rep, doubt, @visible(hint))) == @unassigned
  }

  claim if event is :credited(credit, _)
      and @athletes.get(credit.turn.athlete) is some(following)
      and following.interest.drop is some(threshold)
      and credit.slowdown.crossing(threshold, following.since) is some(fall) {
    result.has(:drop(credit.turn, fall))
  }

  // A coach who hears of unassigned repetitions has one withdrawn, by one line or the other.
  claim if event is :credited(credit, settles) and settles and @unassigned {
    result.has(:settled(credit.turn.rack, credit.rep)) != result.has(:rep(credit))
  }

  // No notice is made up.
  claim every notice in result {
    match notice {
      :rep(credit) => event is :credited(made, _) and made == credit
      :drop(_, _) => event is :credited(_, _)
      :set(set) => event == :finished(set)
      :void(set) => event == :voided(set)
      :settled(rack, rep) => event is :credited(credit, settles)
        and settles
        and credit.turn.rack == rack
        and credit.rep == rep
      :unassigned(_, _, _, _) => event is :unassigned(rack, rep, doubt, hint)
        and notice == :unassigned(rack, rep, doubt, @visible(hint))
    }
  }

  // Each notice is sent once, and a warning only if the coach has had none for that set.
  claim every notice in result { result.count(each => each == notice) == 1 }
  claim every notice in result {
    if notice is :drop(turn, fall) {
      event is :credited(credit, _)
        and credit.turn == turn
        and @athletes.get(turn.athlete) is some(following)
        and following.interest.drop is some(threshold)
        and credit.slowdown.crossing(threshold, following.since) == fall
    }
  }

  match event {
    :credited(credit, settles) => {
      following = @athletes.get(credit.turn.athlete)
      var notices = List<Notice>()
      if following?.interest.reps == true {
        notices.push(:rep(credit))
      } else if settles and @unassigned {
        notices.push(:settled(credit.turn.rack, credit.rep))
      }

      Following { interest, since } = following else return notices
      if interest.drop is some(threshold)
          and credit.slowdown.crossing(threshold, since) is some(fall) {
        notices.push(:drop(credit.turn, fall))
      }

      notices
    }
    :finished(set) => {
      following = @athletes.get(set.turn.athlete) else return []
      if following.interest.sets { [:set(set)] } else { [] }
    }
    :voided(set) => if @athletes.has(set.turn.athlete) { [:void(set)] } else { [] }
    :unassigned(rack, rep, doubt, hint) => if @unassigned {
      [:unassigned(rack, rep, doubt, @visible(hint))]
    } else {
      []
    }
  }
}

import ./drops { Fall, Slowdown }
import ./hints { Hint }
import ./interests { Interest }
import ./samples { at, rep_at, stay_of }
import ./sets { Credit, Extent, Summary }

fn Coaches.tell(edit self, news: [Event]) {
  var tx = Tx.for_test()
  @publish(edit tx, news)
}

fn Coaches.ask(edit self, id: CoachId, request: Request) {
  var tx = Tx.for_test()
  @apply(edit tx, id, request, Gym(15s), at(0))
}

fn Coaches.admit(edit self) -> CoachId { @join() else panic("there's room") }

fn Coaches.take_output(edit self, id: CoachId) -> Text? {
  @change_outboxes(outboxes => outboxes.take_output(id))
}

fn lift_by(athlete: Str) -> Event {
  turn = stay_of(athlete, 0, 9).turn
  :credited(Credit { turn, rep: rep_at(1, 2), number: 1, slowdown: Slowdown {} }, settles: false)
}

test "a coach hears of an athlete between following and unfollowing" {
  var coaches = Coaches()
  id = coaches.admit()
  coaches.tell([lift_by("ann")])
  expect not coaches.outboxes.has_output(id)

  coaches.ask(id, :follow("ann", Interest { reps: true }))
  coaches.tell([lift_by("ann"), lift_by("bob")])
  coaches.ask(id, :unfollow("ann"))
  coaches.tell([lift_by("ann")])
  expect coaches.take_output(id)
    == "OK\nREP athlete=ann rack=r1 load=100.00 start=1000 end=2000 speed=1.000 number=1\nOK\n"
}

test "only the coaches who ask hear of unassigned repetitions" {
  var coaches = Coaches()
  asker = coaches.admit()
  other = coaches.admit()
  coaches.ask(asker, :want_unassigned(true))
  coaches.tell([:unassigned("r1", rep_at(1, 2), :nobody, none)])
  expect coaches.take_output(asker)
    == "OK\nUNASSIGNED rack=r1 start=1000 end=2000 speed=1.000 reason=nobody\n"
  expect not coaches.outboxes.has_output(other)
}

test "a burst pauses the broker until the next look at the coaches, whether or not they've read" {
  var coaches = Coaches()
  coaches.ask(coaches.admit(), :follow("ann", Interest { reps: true }))
  coaches.tell(List.filled(19_999, lift_by("ann")))  // With the reply, 20,000 lines are waiting.
  expect not coaches.outboxes.is_paused() and not coaches.outboxes.need_watching()
  for _ in 0..2 {
    coaches.tell(List.filled(999, lift_by("ann")))
    coaches.tell([lift_by("bob")])
    expect not coaches.outboxes.is_paused()
    coaches.tell([lift_by("ann")])
    expect coaches.outboxes.is_paused()
    coaches.outboxes.end_pause()
    expect not coaches.outboxes.is_paused() and coaches.outboxes.need_watching()
  }
}

test "a coach who leaves makes room for another" {
  var coaches = Coaches()
  ids = List.filled_by(500, _ => coaches.admit())
  expect coaches.join() is none
  coaches.leave(ids[0])
  expect coaches.join() is some(id) and not ids.has(id)
}

test "a coach at the limit can't follow another athlete, but can change what they get" {
  var coaches = Coaches()
  id = coaches.admit()
  for n in 0..1000 { coaches.ask(id, :follow("a{n}", Interest { reps: true })) }
  while coaches.outboxes.has_output(id) { expect coaches.take_output(id) == "OK\n".repeat(100) }
  for athlete in ["ann", "a0"] { coaches.ask(id, :follow(athlete, Interest { sets: true })) }
  expect coaches.take_output(id) == "ERR full\nOK\n"
}

// ## Several coaches, against a plain model

type Seat = kim | lee | max
type Athlete = ann | bob

// Every slow repetition here is 25% below its set's best.
type Wish { reps: Bool, sets: Bool, drop: Warning }
type Warning = not_wanted | at_25 | at_26

type Happening =
  | fast_rep(Athlete)
  | slow_rep(Athlete)
  | settling_rep(Athlete)
  | set(Athlete)
  | void(Athlete)
  | unassigned(seen: Athlete?)

type Step =
  | follow(Seat, Athlete, Wish)
  | unfollow(Seat, Athlete)
  | want_unassigned(Seat, Bool)
  | reconnect(Seat)
  | publish(List<Happening>)
  | read(Seat)

type ModelCoach {
  id: CoachId,
  wishes: Map<Athlete, Wish> = Map(),
  unassigned: Bool = false,
  unread: Text = "",
}

fn Wish.interest(self) -> Interest {
  Interest {
    reps: @reps,
    sets: @sets,
    drop: match @drop {
      :not_wanted => none
      :at_25 => :percent(25)
      :at_26 => :percent(26)
    },
  }
}

fn Happening.event(self) -> Event {
  slow = rep_at(1, 2, 0.75)
  match self {
    :fast_rep(athlete) => lift_by(athlete.name)
    :slow_rep(athlete) | :settling_rep(athlete) => {
      settles = self is :settling_rep(_)
      slowdown = Slowdown { after: if settles { [] } else { [Fall { rep: slow, best: 1 }] } }
      turn = stay_of(athlete.name, 0, 9).turn
      :credited(Credit { turn, rep: slow, number: 2, slowdown }, settles)
    }
    :set(athlete) => :finished(Summary {
      turn: stay_of(athlete.name, 0, 9).turn,
      start: at(1),
      end: at(5),
      count: 2,
      best: 1,
      mean: 0.875,
      last: 0.75,
      is_revised: false,
    })
    :void(athlete) =>
      :voided(Extent { turn: stay_of(athlete.name, 0, 9).turn, start: at(1), end: at(5) })
    :unassigned(seen) => :unassigned("r1", slow, :partial, seen.map(athlete => Hint {
      athlete: athlete.name,
      load: 142.5,
    }))
  }
}

fn ModelCoach.hear(edit self, happening: Happening) {
  slow = "start=1000 end=2000 speed=0.750"
  athlete = match happening {
    :fast_rep(lifter) | :slow_rep(lifter) | :set(lifter) | :void(lifter) => lifter
    :settling_rep(lifter) => {
      if @unassigned and @wishes.get(lifter)?.reps != true {
        @unread += "SETTLED rack=r1 start=1000 end=2000\n"
      }

      lifter
    }
    :unassigned(seen) => {
      if not @unassigned { return }
      @unread += "UNASSIGNED rack=r1 {slow} reason=partial"
      if seen is some(lifter) and @wishes.has(lifter) {
        @unread += " seen={lifter.name} seen_load=142.50"
      }

      @unread += "\n"
      return
    }
  }

  wish = @wishes.get(athlete) else return
  who = "athlete={athlete.name} rack=r1 load=100.00"
  if wish.reps and happening is :fast_rep(_) {
    @unread += "REP {who} start=1000 end=2000 speed=1.000 number=1\n"
  }

  if wish.reps and happening is :slow_rep(_) | :settling_rep(_) {
    @unread += "REP {who} {slow} number=2\n"
  }

  if wish.drop is :at_25 and happening is :slow_rep(_) {
    @unread += "DROP {who} {slow} best=1.000 percent=25\n"
  }

  if happening is :void(_) { @unread += "VOID {who} start=1000 end=5000\n" }
  if wish.sets and happening is :set(_) {
    @unread += "SET {who} start=1000 end=5000 reps=2 best=1.000 mean=0.875 last=0.750 revised=false turn=0\n"
  }
}

fn ModelCoach.check_output(edit self, edit coaches: Coaches) {
  var output = ""
  while coaches.outboxes.has_output(@id) {
    output += coaches.take_output(@id) else panic("it isn't full")
  }

  expect output == replace(edit @unread, "")
}

test "each coach gets just the lines that they asked for, in order" (steps: List<Step>) {
  var coaches = Coaches()
  var models = List.filled_by(Seat.all.size, _ => ModelCoach { id: coaches.admit() })
  for step in steps {
    match step {
      :follow(seat, athlete, wish) => {
        edit model = models[Int(seat)]
        coaches.ask(model.id, :follow(athlete.name, wish.interest()))
        model.wishes[athlete] = wish
        model.unread += "OK\n"
      }
      :unfollow(seat, athlete) => {
        edit model = models[Int(seat)]
        coaches.ask(model.id, :unfollow(athlete.name))
        _ = model.wishes.swap_remove(athlete)
        model.unread += "OK\n"
      }
      :want_unassigned(seat, is_wanted) => {
        edit model = models[Int(seat)]
        coaches.ask(model.id, :want_unassigned(is_wanted))
        model.unassigned = is_wanted
        model.unread += "OK\n"
      }
      :reconnect(seat) => {
        coaches.leave(models[Int(seat)].id)
        models[Int(seat)] = ModelCoach { id: coaches.admit() }
      }
      :publish(happenings) => {
        coaches.tell(happenings.map(happening => happening.event()))
        for edit model in models {
          for happening in happenings { model.hear(happening) }
        }
      }
      :read(seat) => models[Int(seat)].check_output(edit coaches)
    }
  }

  for edit model in models { model.check_output(edit coaches) }
}

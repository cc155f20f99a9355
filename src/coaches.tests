import ./drops { Slowdown }
import ./interests { Interest }
import ./samples { rep_at, stay_of }
import ./sets { Credit }

fn Coaches.tell(edit self, news: [Event]) {
  var tx = Tx.for_test()
  @publish(edit tx, news)
}

fn Coaches.admit(edit self) -> CoachId { @join() else panic("there's room") }

fn lift_by(athlete: Str) -> Event {
  turn = stay_of(athlete, 0, 9).turn
  :credited(Credit { turn, rep: rep_at(1, 2), number: 1, slowdown: Slowdown {} })
}

test "a coach hears of an athlete between following and unfollowing" {
  var coaches = Coaches()
  id = coaches.admit()
  coaches.tell([lift_by("ann")])
  expect not coaches.has_output(id)

  coaches.apply(id, :follow("ann", Interest { reps: true }))
  coaches.tell([lift_by("ann"), lift_by("bob")])
  coaches.apply(id, :unfollow("ann"))
  coaches.tell([lift_by("ann")])
  expect coaches.take_output(id)
    == "OK\nREP athlete=ann rack=r1 load=100.00 start=1000 end=2000 speed=1.000 number=1\nOK\n"
}

test "only the coaches who ask hear of unassigned repetitions" {
  var coaches = Coaches()
  asker = coaches.admit()
  other = coaches.admit()
  coaches.apply(asker, :want_unassigned(true))
  coaches.tell([:unassigned("r1", rep_at(1, 2), :nobody)])
  expect coaches.take_output(asker)
    == "OK\nUNASSIGNED rack=r1 start=1000 end=2000 speed=1.000 reason=nobody\n"
  expect not coaches.has_output(other)
}

test "a coach who falls too far behind gets an unbroken run of lines, and then no more" {
  var coaches = Coaches()
  id = coaches.admit()
  coaches.apply(id, :follow("ann", Interest { reps: true }))
  coaches.tell(List.filled(max_outbox_lines, lift_by("ann")))

  var count = 0
  while coaches.take_output(id) is some(text) {
    count += text.count("\n")
    coaches.tell([lift_by("ann")])
  }

  expect count == max_outbox_lines
}

test "a coach who leaves makes room for another" {
  var coaches = Coaches()
  ids = List.filled_by(500, _ => coaches.admit())
  expect coaches.join() is none
  coaches.leave(ids[0])
  expect coaches.join() is some(id) and not ids.has(id)
}

test "a coach at the limit can't follow another athlete, but can change what they get" {
  var coaches = Coaches()
  id = coaches.admit()
  for n in 0..1000 { coaches.apply(id, :follow("a{n}", Interest { reps: true })) }
  while coaches.has_output(id) { expect coaches.take_output(id) == "OK\n".repeat(100) }
  for athlete in ["ann", "a0"] { coaches.apply(id, :follow(athlete, Interest { sets: true })) }
  expect coaches.take_output(id) == "ERR full\nOK\n"
}

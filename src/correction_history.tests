import ./samples { assignment, at, discard, rep_at }

test "the last correction that covers all of a repetition decides it" {
  var corrections = CorrectionHistory()
  for correction in [assignment("ann", 0, 20), assignment("bob", 10, 20), discard(15, 17)] {
    corrections.add(correction, at(30))
  }

  expect corrections.deciding(each(rep_at(0, 1), rep_at(9, 11))) == assignment("ann", 0, 20)
  expect corrections.deciding(each(rep_at(16, 18), rep_at(19, 20))) == assignment("bob", 10, 20)
  expect corrections.deciding(rep_at(15, 17)) == discard(15, 17)
  expect corrections.deciding(rep_at(19, 21)) is none

  corrections.add(assignment("ann", 0, 20), at(30))
  expect corrections.deciding(rep_at(15, 17)) == assignment("ann", 0, 20)
}

test "a rack takes 1,000 corrections in two hours, and a repeat of the last isn't counted" {
  var corrections = CorrectionHistory()
  for n in 0..1000 {
    for _ in 0..2 { corrections.add(discard(n, n), at(n)) }
  }

  expect corrections.add(discard(7000, 7001), at(7200)) fails :full
  expect corrections.deciding(rep_at(7000, 7001)) is none

  corrections.add(discard(7000, 7001), at(7201))
  expect corrections.add(discard(7000, 7002), at(7201)) fails :full
}

test "a correction is forgotten after two hours, but not before one that it overruled" {
  var corrections = CorrectionHistory()
  corrections.add(assignment("ann", 0, 9), at(20))
  corrections.add(discard(0, 9), at(10))  // The clock has been set back.
  corrections.forget(at(7220))
  expect corrections.deciding(rep_at(1, 2)) == discard(0, 9)
  corrections.forget(at(7221))
  expect corrections.is_empty()
}

test "a correction that's too early, too late or too long is refused, in that order" {
  expect window.check_correction(discard(0, 4003), at(4000)) fails :future
  expect window.check_correction(discard(399, 4002), at(4000)) fails :too_old
  expect window.check_correction(discard(400, 1001), at(4000)) fails :too_long
  window.check_correction(each(discard(400, 1000), discard(4002, 4002)), at(4000))
}

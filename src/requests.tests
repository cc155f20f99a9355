import ./samples { assignment, discard, stay_of }

test "a first line has a role, a rack if it needs one, and a token" {
  expect parse_greeting("SENSOR rack-1 key") == (:sensor("rack-1"), "key")
  expect parse_greeting("COACH key") == (:coach, "key")
  expect parse_greeting(each("", "COACH", "SENSOR", "SENSOR a", "SENSOR a b c")) is none
  expect parse_greeting("SENSOR {each("Rack", "a=b")} key") is none
  expect parse_greeting("SENSOR {"a".repeat(64)} key") is not none
  expect parse_greeting("SENSOR {"a".repeat(65)} key") is none
}

test "a repetition has a start, an end and a speed" {
  expect parse_rep("REP 1000 2500 0.75")
    == Rep { start: Moment.from_ms(1000), end: Moment.from_ms(2500), speed: 0.75 }
}

test "a repetition with an impossible time or speed isn't read" {
  times = each("5 5", "6 5", "-1 5", "1 9223372036854775807", "1 99999999999999999999", "1")
  expect parse_rep("REP {times} 1") is none
  expect parse_rep("REP 1 2 {each("0", "-1", "100.001", "0.1234", "NaN", "1 1")}") is none
}

test "a stay has two times, an athlete and a load" {
  expect parse_stay("STAY 1000 2000 ann 102.5", "r1") == stay_of("ann", 1, 2, load: 102.5)
  expect parse_stay("STAY 1000 1000 ann 0", "r1") == stay_of("ann", 1, 1, load: 0)
  rest = each("2 1 ann 5", "1 2 Ann 5", "1 2 ann -1", "1 2 ann 5.001", "1 2 ann 10001", "1 2 ann")
  expect parse_stay("STAY {rest}", "r1") is none
}

test "a coach has to say what they want" {
  expect parse_request("FOLLOW ann reps") == :follow("ann", Interest { reps: true })
  expect parse_request("FOLLOW ann sets reps")
    == :follow("ann", Interest { reps: true, sets: true })
  expect parse_request("UNFOLLOW ann") == :unfollow("ann")
  expect parse_request("UNASSIGNED off") == :want_unassigned(false)
  expect parse_request(each("FOLLOW ann", "FOLLOW ann all", "UNFOLLOW", "UNASSIGNED")) is none
}

test "a drop is a whole percentage or a speed" {
  expect parse_request("FOLLOW ann drop=20%") == :follow("ann", Interest { drop: :percent(20) })
  expect parse_request("FOLLOW ann drop=0.15") == :follow("ann", Interest { drop: :speed(0.15) })
  amount = each("", "0%", "100%", "2.5%", "0", "-0.1", "10% drop=20%")
  expect parse_request("FOLLOW ann drop={amount}") is none
}

test "a correction has a rack and two times, and an assignment also has an athlete and a load" {
  expect parse_correction("ASSIGN r1 1000 2000 ann 102.5") == ("r1", assignment("ann", 1, 2, 102.5))
  expect parse_correction("DISCARD r1 1000 1000") == ("r1", discard(1, 1))
  span = each("r1 2 1", "R1 1 2", "r1 -1 2", "r1 1 9223372036854775807", "r1 1", "1 2", "")
  expect parse_correction(each("DISCARD {span}", "ASSIGN {span} ann 5")) is none
}

test "a correction with a bad athlete or load, or with words to spare, isn't read" {
  owner = each("", "ann", "Ann 5", "ann -1", "ann 5.001", "ann 10001", "ann 5 5")
  expect parse_correction("ASSIGN r1 1 2 {owner}") is none
  expect parse_correction("DISCARD r1 1 2 ann 5") is none
}

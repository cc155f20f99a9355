test "a first line names a role and a rack" {
  expect parse_caller("SENSOR rack-1") == :sensor("rack-1")
  expect parse_caller(each("", "SENSOR", "SENSOR Rack", "SENSOR a=b", "SENSOR a b c")) is none
  expect parse_caller("SENSOR {"a".repeat(64)}") is not none
  expect parse_caller("SENSOR {"a".repeat(65)}") is none
}

test "a repetition has a start, an end and a speed" {
  expect parse_rep("REP 1000 2500 0.75")
    == Rep { start: Moment.from_ms(1000), end: Moment.from_ms(2500), speed: 0.75 }
}

test "a repetition with an impossible time or speed isn't read" {
  times = each("5 5", "6 5", "-1 5", "1 9223372036854775807", "1 99999999999999999999", "1")
  expect parse_rep("REP {times} 1") is none
  expect parse_rep("REP 1 2 {each("0", "-1", "100.001", "0.1234", "NaN", "1 1")}") is none
}

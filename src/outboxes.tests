const id = CoachId(1)

fn Outboxes.add_lines(edit self, count: Int) {
  for _ in 0..count { @add(id, Frozen.of("OK\n")) }
}

// One coach has that many lines waiting.
fn with_lines(count: Int) -> Outboxes {
  var outboxes = Outboxes()
  outboxes.open(id)
  outboxes.add_lines(count)
  outboxes
}

test "a coach who falls too far behind gets an unbroken run of lines, and then no more" {
  var outboxes = with_lines(each(20_001, 25_000))
  start = Clock.monotonic()
  outboxes.set_full_since(id, start)
  outboxes.cut_off_slow(start + 100ms, true)

  var count = 0
  while outboxes.take_output(id) is some(text) {
    count += text.count("\n")
    outboxes.add_lines(1)
  }

  expect count == 20_000
}

test "a coach is cut off only if they're too far behind and their connection stays full" {
  cases: List<(Int, Duration?, Bool, Bool)> = [
    (20_001, 100ms, true, true),
    (20_001, 99ms, true, false),
    (20_001, 0ms, false, true),
    (20_001, none, false, false),
    (20_000, 50s, false, false),
  ]
  for (line_count, full_for, has_memory, is_cut) in cases {
    var outboxes = with_lines(line_count)
    now = Clock.monotonic()
    outboxes.set_full_since(id, full_for.map(duration => now - duration))
    outboxes.cut_off_slow(now, has_memory)
    expect outboxes.by_coach.at(id).is_cut_off == is_cut
  }
}

// Each of the coach's writes has to wait, but not for long.
test "a coach who keeps reading has two seconds to catch up, each time that they fall behind" {
  var outboxes = with_lines(20_200)
  start = Clock.monotonic()
  for (elapsed, line_count) in [(0ms, 0), (1999ms, 0), (2s, 300), (3999ms, 0), (4s, 0)] {
    expect not outboxes.by_coach.at(id).is_cut_off
    outboxes.add_lines(line_count)
    outboxes.set_full_since(id, start + elapsed)
    outboxes.cut_off_slow(start + elapsed, true)
    _ = outboxes.take_output(id)
  }

  expect outboxes.by_coach.at(id).is_cut_off
}

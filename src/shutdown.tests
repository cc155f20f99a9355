// Scenes in which the broker is stopped while it still has something to report.
import random
import tasks
import server/scenarios { checkpoint, send_sigterm, wait, write_bytes }
import ./scenes { lift, open_coach, open_rack, receive, report, send, with_server }

with scenarios

fn field(line: Str, name: Str) -> Int {
  line.words().filter_map(word => word.strip_prefix("{name}=")?.to_int())[0]
}

// How many repetitions the lines report, in sets or as unassigned. A rack has one set at most, so a
// later one replaces it.
fn reported_count(lines: [Str]) -> Int {
  var in_sets = Map<Int, Int>()
  for line in lines {
    if line.starts_with("SET ") { in_sets[field(line, "turn")] = field(line, "reps") }
  }

  in_sets.values().sum() + lines.count(line => line.starts_with("UNASSIGNED "))
}

// Three sensors go on sending at their own pace, and their stays cover only some of it.
test "whenever the broker is stopped, it reports each repetition that it accepted" (seed: u64) {
  set_time_limit(120s)
  with_server(() => {
    var rng = random.new(seed)
    t = open_rack("r0")
    for n in 1..3 { _ = open_rack("r{n}") }
    for n in 0..3 { report("r{n}", t - n, t + 2000 * rng.below(6), "a{n} 100") }
    open_coach("kim", ["FOLLOW a0 sets", "FOLLOW a1 sets", "FOLLOW a2 sets", "UNASSIGNED on"])
    pauses = List.filled_by(3, _ => 1ms * rng.below(600))
    delay = 1ms * rng.below(3000)

    (accepted, _) = tasks.all(
      () => tasks.map_index(3, n => lift_until_stopped("r{n}", t, pauses[n])).sum(),
      () => {
        _ = tasks.sleep(delay)
        send_sigterm()
      },
    )

    heard = receive("kim")
    expect reported_count(heard.lines()) == accepted
    expect heard.ends_with("BYE shutdown\n")
  })
}

// Sends up to six repetitions, and returns how many were accepted. It's always partway through a
// line, so that the broker doesn't take it to be idle and close it.
fn lift_until_stopped(rack: Str, t: Int, pause: Duration) -> Int {
  for n in 0..6 {
    _ = tasks.sleep(pause)
    start = t + 2000 * n
    line = "{if n == 0 { "REP" } else { "" }} {start} {start + 1000} 0.5\nREP"
    if not send("{rack} sensor", line).starts_with("OK\n") { return n }
  }

  6
}

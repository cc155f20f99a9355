// Gets the lines in the outboxes to the coaches, and keeps a burst from outrunning them.
//
// All tasks share one core, so a coach's connection writes only when the others give it a turn. In
// a burst, lines pile up even for a coach who reads promptly. This is how that coach is told apart
// from a slow one, with no wait for either to read. The state and the limits are in outboxes.stet.
//
// 1. `coaches` queues each line, however many are waiting. Past a limit, the coach is *behind*.
// 2. In its turn, a connection writes all that it can (`send_output`). If the socket has no room
//    for more, the connection is marked as *full* until it has.
// 3. Once enough events have left a coach behind, the broker is *paused*, and whatever would queue
//    more lines waits (`make_way`).
// 4. While anyone is behind, `watch_coaches` keeps giving the connections a turn. After each, it
//    *cuts off* any coach who has been both behind and full for too long, and ends the pause.
// 5. A coach who is cut off is sent their oldest lines, and then `BYE too_slow`.
import net
import tasks
import server/config
import server/listener { Connection, EndReason }
import ./broker { change_outboxes, read_outboxes }
import ./lifting { CoachId }
import ./outboxes { Outboxes, fell_behind }

const pause_ended = tasks.Notify.new()

pub fn has_output(id: CoachId) -> Bool { read_outboxes(outboxes => outboxes.has_output(id)) }

// Returns false once a coach who was cut off has had all the lines that were kept. It lets no other
// task run for as long as the connection has room, so one turn is enough for any backlog.
pub fn send_output(edit connection: Connection, id: CoachId) -> Bool {
  connection.flush()
  while has_output(id) {
    text = change_outboxes((outboxes, _) => outboxes.take_output(id)) else return false
    :sent(count) = Net.write_some(connection.socket, text) else fail EndReason.aborted
    if count == text.size { continue }

    set_full_since(id, Clock.monotonic())
    connection.send(text.bytes[count..])
    connection.flush()
    set_full_since(id, none)
  }

  true
}

fn set_full_since(id: CoachId, time: MonotonicTime?) {
  change_outboxes((outboxes, _) => outboxes.set_full_since(id, time))
}

// Call this just before anything that may queue lines, with no wait in between. In a burst, it
// waits for the coaches' connections to have had a turn, but never for a coach to read.
// `meanwhile` sends what the caller's own connection has waiting.
pub fn make_way<E>(meanwhile: fn() fails E) fails E {
  if not is_paused() { return }

  // Those who were already waiting go back in line first, or a flood could keep the front.
  _ = tasks.sleep(0s)
  loop {
    meanwhile()
    if not is_paused() or pause_ended.wait() is not :woke { return }
  }
}

fn is_paused() -> Bool { read_outboxes(Outboxes.is_paused) }

// While any coach is behind, this lets their connection send what it can, and then judges them.
pub fn watch_coaches() {
  while fell_behind.wait_until(forever, () => read_outboxes(Outboxes.need_watching)) {
    time = Clock.monotonic()

    // The first sleep has the sockets looked at, and the second lets those with room go first.
    if tasks.sleep(1ms) is not :woke or tasks.sleep(0s) is not :woke { return }
    has_memory = config.has_memory_for_growth()
    broker.isolate(() => change_outboxes((outboxes, tx) => {
      outboxes.cut_off_slow(time, has_memory)
      outboxes.end_pause()
      tx.wake_all(pause_ended)
    }))
  }
}

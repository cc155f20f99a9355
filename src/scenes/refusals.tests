// Scenes in which a device's report is refused.
import server/scenarios { move_clock, wait }
import ./steps { now, open_rack, with_session }

with scenarios

test "a sensor may repeat a repetition, but not contradict it" {
  with_session(session => {
    expect session.send_rep(0, 1000, "0.8") == ["OK"]
    expect session.send_rep(0, 1000, "0.8") == ["OK"]
    expect session.send_rep(0, 1000, "0.7") == ["ERR overlap"]
    expect session.send_rep(999, 2000, "0.8") == ["ERR overlap"]
    expect session.send_rep(1000, 2000, "0.8") == ["OK"]

    open_rack("r2")
    expect session.send_rep(0, 1000, "0.7", "r2") == ["OK"]
  })
}

test "a device with a wrong clock is told so" {
  with_session(session => {
    expect session.ask("r1 sensor", "REP 1000 2000 0.8") == ["ERR too_old"]  // That's in 1970.
    expect session.send_stay(now - 60_000, now + 540_000) == ["ERR future"]
  })
}

test "a rack that has used up its quota has room again two hours later" {
  with_session(session => {
    first = now - 60_000
    stays = List.filled_by(2000, n => "STAY {session.span(first + n, first + n)} ann 100")
    expect session.ask("r1 tablet", stays.join("\n")) == List.filled(2000, "OK")
    expect session.send_stay(first, first, "bob 100") == ["ERR full"]

    move_clock(2h)
    wait(61s)
    later = first + 2h.ms()
    session.stay(later, later, "bob 100")
  })
}

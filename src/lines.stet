// Writes the lines that the broker sends.
import ./drops { Fall }
import ./hints { Hint }
import ./interests { Notice }
import ./lifting { Refusal, Rep, Turn }
import ./sets { Summary }

// Sent for a line that isn't a command. The connection then closes, since the client may be
// speaking some other protocol.
pub const bad_line = "ERR bad_line\n"

// These say why the broker is closing a connection.
pub const too_slow = "BYE too_slow\n"
pub const no_room = "BYE full\n"
pub const shutdown = "BYE shutdown\n"

pub const ok = "OK\n"

pub fn corrected(rep_count: Int) -> Text { "OK {rep_count}\n" }

pub fn refused(refusal: Refusal) -> Text { "ERR {refusal.name}\n" }

// Runs a command, and returns the reply.
pub fn reply_to(command: fn() fails Refusal) -> Text {
  command() catch refusal { return refused(refusal) }
  ok
}

pub fn notice(notice: Notice) -> Text {
  match notice {
    :rep(credit) =>
      "REP {turn_fields(credit.turn)} {rep_fields(credit.rep)} number={credit.number}\n"
    :drop(turn, fall) => "DROP {turn_fields(turn)} {fall_fields(fall)}\n"
    :set(set) => "SET {turn_fields(set.turn)} {set_fields(set)}\n"
    :void(set) => "VOID {turn_fields(set.turn)} start={set.start.ms()} end={set.end.ms()}\n"
    :settled(rack, rep) => "SETTLED rack={rack} start={rep.start.ms()} end={rep.end.ms()}\n"
    :unassigned(rack, rep, doubt, hint) =>
      "UNASSIGNED rack={rack} {rep_fields(rep)} reason={doubt.name}{hint_fields(hint)}\n"
  }
}

fn turn_fields(turn: Turn) -> Text { "athlete={turn.athlete} rack={turn.rack} load={turn.load}" }

fn rep_fields(rep: Rep) -> Text {
  "start={rep.start.ms()} end={rep.end.ms()} speed={rep.speed}"
}

fn hint_fields(hint: Hint?) -> Text {
  seen = hint else return ""
  " seen={seen.athlete} seen_load={seen.load}"
}

fn fall_fields(fall: Fall) -> Text {
  "{rep_fields(fall.rep)} best={fall.best} percent={fall.percent_lost()}"
}

fn set_fields(set: Summary) -> Text {
  "start={set.start.ms()} end={set.end.ms()} reps={set.count} "
    + "best={set.best} mean={set.mean} last={set.last} revised={set.is_revised} "
    + "turn={set.turn.from.ms()}"
}

// What has happened on one rack.
import ./lifting { Refusal, Rep }

pub type Rack { reps: List<Rep> = [] }

pub fn Rack.new() -> Rack { Rack {} }

// A sensor that reconnects may send a repetition again, which changes nothing.
pub fn Rack.record_rep(edit self, rep: Rep) {
  if @reps.has(rep) { return }
  if @reps.any(known => known.overlaps(rep)) { fail Refusal.overlap }
  @reps.push(rep)
}

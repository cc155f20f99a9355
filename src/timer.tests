// What the broker's timer does, for tests that use a gym by itself.
import ./events { Event }
import ./gym { Gym }

pub fn tick(edit gym: Gym, now: Moment) -> List<Event> {
  var news = List<Event>()
  for rack in gym.racks_with_news(now, :due) { news.append(gym.pass_time(rack, now, :due)) }
  news
}

pub fn forget(edit gym: Gym, now: Moment) {
  for rack in gym.rack_names() { gym.forget_in_rack(rack, now) }
  for athlete in gym.athletes_with_old_turns(now) { gym.forget_turns(athlete, now) }
}

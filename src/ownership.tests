import ./samples { rep_at, stay_of }

// Judges a repetition on rack r1, given the stays on all racks.
fn verdict(rep: Rep, stays: [Stay]) -> Verdict {
  var turns: TurnsByAthlete = Table()
  for stay in stays { turns.get_or_insert(stay.turn.athlete, []).push(stay.turn) }
  judge(rep, stays.filter(stay => stay.turn.rack == "r1"), turns)
}

test "a repetition belongs to whoever held the rack, in whatever order the stays are kept" {
  ann = stay_of("ann", 10, 20)
  bob = stay_of("bob", 20, 30)
  stays = each([ann, bob], [bob, ann])
  expect verdict(rep_at(10, 20), stays) == :owned(ann.turn)
  expect verdict(rep_at(20, 21), stays) == :owned(bob.turn)
  expect verdict(rep_at(19, 21), stays) == :unclear(:partial)
}

test "a stay isn't stretched to reach a repetition" {
  stays = [stay_of("ann", 10, 20)]
  expect verdict(rep_at(1, 2), []) == :unclear(:nobody)
  expect verdict(each(rep_at(9, 10), rep_at(20, 21)), stays) == :unclear(:nobody)
  expect verdict(each(rep_at(9, 11), rep_at(19, 21)), stays) == :unclear(:partial)
}

test "reports that disagree about the athlete or the load leave a repetition unowned" {
  rival = each(
    stay_of("bob", 0, 16),
    stay_of("bob", 16, 30),
    stay_of("bob", 10, 10),
    stay_of("bob", 12, 13),
    stay_of("ann", 0, 30, load: 80),
  )
  expect verdict(rep_at(15, 17), [stay_of("ann", 10, 20), rival]) == :unclear(:contested)
}

test "reports that overlap only matter where they disagree" {
  ann = stay_of("ann", 10, 20)
  other = each(stay_of("bob", 0, 15), stay_of("bob", 17, 30), stay_of("ann", 0, 30))
  expect verdict(rep_at(15, 17), [other, ann]) == :owned(ann.turn)
}

test "stepping in to another rack ends a turn, even if the old tablet still shows it" {
  forgotten = stay_of("ann", 10, 60)
  stays = [forgotten, stay_of("ann", 20, 30, rack: "r2")]
  expect verdict(rep_at(18, 20), stays) == :owned(forgotten.turn)
  expect verdict(each(rep_at(19, 21), rep_at(40, 41)), stays) == :unclear(:elsewhere)

  back = stay_of("ann", 25, 60)
  expect verdict(rep_at(26, 27), [forgotten, stays[1], back]) == :owned(back.turn)
}

test "stepping in to two racks at once earns neither" {
  stays = [stay_of("ann", 10, 60), stay_of("ann", 10, 60, rack: "r2")]
  expect verdict(rep_at(11, 12), stays) == :unclear(:elsewhere)
}

test "stays that cover a repetition together give it the latest turn that covers its beginning" {
  (first, second) = (stay_of("ann", 0, 16), stay_of("ann", 5, 12))
  stays = [first, second, stay_of("ann", 8, 10), stay_of("ann", 14, 30)]
  expect verdict(rep_at(10, 20), stays) == :owned(second.turn)
}

test "a stay that covers a repetition alone keeps it, unless only a later turn is clear" {
  (whole, later) = (stay_of("ann", 0, 30), stay_of("ann", 5, 12))
  expect verdict(rep_at(10, 20), [whole, later]) == :owned(whole.turn)
  between = each(stay_of("bob", 2, 3), stay_of("ann", 2, 3, rack: "r2"))
  expect verdict(rep_at(10, 20), [whole, between, later]) == :owned(later.turn)
}

test "someone else's stay neither fills a gap nor hides that there's none" {
  (first, bob) = (stay_of("ann", 0, 14), stay_of("bob", 9, 17))
  expect verdict(rep_at(10, 20), [first, bob, stay_of("ann", 16, 30)]) == :unclear(:partial)
  expect verdict(rep_at(10, 20), [first, bob, stay_of("ann", 14, 30)]) == :unclear(:contested)
}

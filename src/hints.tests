import ./samples { rep_at, stay_of }

const ann = Hint { athlete: "ann", load: 100 }

fn hint_at(start: Int, stays: [Stay]) -> Hint? { for_rep(rep_at(start, start + 2), :nobody, stays) }

test "the hint is the last step-in by the start, however long it lasted or late it was reported" {
  first = stay_of("bob", 0, 60, load: 140)
  last = stay_of("ann", 10, 10)
  during = stay_of("cy", 21, 60)
  stays = each([first, last, during], [during, last, first])
  expect hint_at(each(10, 20), stays) == ann
  expect hint_at(9, stays) == Hint { athlete: "bob", load: 140 }
}

test "there's no hint without a step-in in the ten minutes up to the start" {
  stays = [stay_of("ann", 10, 700)]
  expect hint_at(610, stays) == ann
  expect hint_at(each(9, 611), stays) is none
  expect hint_at(10, []) is none
}

test "last step-ins that disagree give no hint, and an earlier one doesn't stand in for them" {
  rival = each(stay_of("bob", 10, 10), stay_of("ann", 10, 20, load: 80))
  stays = [stay_of("cy", 0, 30), stay_of("ann", 10, 20), rival]
  expect hint_at(15, each(stays, stays.reversed())) is none
}

test "step-ins that agree, or that aren't the last, leave the hint" {
  other = each(stay_of("ann", 10, 15), stay_of("bob", 0, 30))
  expect hint_at(25, [stay_of("cy", 0, 30), other, stay_of("ann", 10, 20)]) == ann
}

test "only a discarded repetition's reason rules out a hint" {
  doubt = each(Doubt.all)
  hint = for_rep(rep_at(12, 13), doubt, [stay_of("ann", 0, 10)])
  expect hint == if doubt is :discarded { none } else { some(ann) }
}

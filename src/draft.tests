import ./itinerary
import ./samples

// A draft of the example that has kept its first days.
fn after_keeping(count: Int, change: Change = Change { at: 0 }) -> Draft {
  trip = itinerary.read(samples.everest()).trip
  var draft = Draft(Frozen.of(Task { trip, agency: samples.supplied(), change }))
  for _ in 0..count { draft.keep() }
  draft
}

test "only the spare day can be dropped without being named" {
  at = each(0..11)
  var draft = after_keeping(at)
  expect draft.drop() == (at == 8)
}

test "naming a day doesn't drop it if it's for acclimatisation, or fixed" {
  at = each(0..11)
  var draft = after_keeping(at, Change { at, removed: 1 })
  expect draft.drop() == (at != 3 and at != 10)
}

test "a day can't start where nobody slept" {
  var draft = after_keeping(4, Change { at: 4, removed: 1 })
  expect draft.drop()
  expect draft.keep() fails :elsewhere
}

test "an added day stays at the same lodge, and can't push a fixed booking" {
  var draft = after_keeping(10, Change { at: 10, added: 1, kind: :acclimatisation })
  draft.add(:requested)
  expect draft.days[10].night == draft.days[9].night and draft.days[10].is_acclimatisation
  expect draft.keep() fails :fixed
}

test "a flight can't move to a day when it isn't flown" {
  var draft = after_keeping(7)
  for _ in 0..2 { draft.add(:absorbing) }
  expect draft.keep() fails :not_allowed(:not_flown(_))
}

// Finds the stay that a request means by a village's name. A stay is a run of nights in one
// village, at any lodges.
import ./agency { may_be_one_village }
import ./brackets
import ./details
import ./rules { ends_first_stay, ends_named_stay, is_night_in, may_mean, means_only }
import ./trip { Name, Trip }

// `last_day` is a day's number, and not its position.
pub data FirstStay { village: Name, last_day: Size }

// The name fits no village, or all of these.
pub data Unclear { name: Name, villages: List<Name> }

// Reads a name as an Overnight line would, but keeps all of its text for messages.
pub fn read_name(text: Str) -> Name {
  Name { ..Name(details.place_in(brackets.unlinked(text))), text }
}

pub fn find(trip: Trip, name: Name) -> FirstStay {
  claim succeeds == any day in trip.days {
    day.night is some(stay) and means_only(trip, name, stay.village)
  }

  claim if succeeds {
    ends_named_stay(trip, name, result.last_day)
      and is_night_in(trip, result.last_day - 1, result.village)
  }

  fitting = nights_that_fit(trip, name)
  if fitting.is_empty() or fitting.any(other => other.key != fitting[0].key) {
    spellings = fitting.group_by(village => copy village.key)
    fail Unclear { name, villages: spellings.map((_, same) => copy same[0]) }
  }

  FirstStay { village: fitting[0], last_day: end_of_first_stay(trip, fitting[0]) }
}

// The village of each night that the name may mean.
fn nights_that_fit(trip: Trip, name: Name) -> List<Name> {
  claim every village in result {
    may_mean(trip, name, village) and any day in trip.days { day.night?.village == village }
  }

  claim every day in trip.days {
    if day.night is some(stay) and may_mean(trip, name, stay.village) { result.has(stay.village) }
  }

  villages = trip.days.filter_map(day => copy day.night?.village)
  if villages.any(village => village.key == name.key) {
    villages.filter(village => village.key == name.key)
  } else {
    villages.filter(village => shares_words(village, name))
  }
}

// A name with no words would stand in every other.
fn shares_words(a: Name, b: Name) -> Bool {
  not a.words.is_empty() and not b.words.is_empty() and may_be_one_village(a, b)
}

fn end_of_first_stay(trip: Trip, village: Name) -> Size {
  claim ends_first_stay(trip, village, result)

  var end = trip.days.find_where(day => day.sleeps_in(village)) else panic("it has a night")
  while end < trip.days.size and trip.days[end].sleeps_in(village) { end += 1 }
  end
}

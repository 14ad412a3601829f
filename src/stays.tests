import ./itinerary

// A trip with these Overnight lines, which starts in Kathmandu and has a last day with no night.
fn trip_with(nights: [Str]) -> Trip {
  var text = "Day 1: 1 Apr 2027\nStart: Kathmandu\n"
  for at, night in nights { text += "Overnight: {night}\nDay {at + 2}: {at + 2} Apr\n" }
  itinerary.read(text).trip
}

fn last_day(name: Str, nights: [Str]) -> Int { find(trip_with(nights), read_name(name)).last_day }

// The villages that a name leaves to choose from, or none if it finds a stay.
fn choices(name: Str, nights: [Str]) -> List<Text>? {
  _ = find(trip_with(nights), read_name(name)) catch Unclear(unclear) {
    return unclear.villages.map(village => copy village.text)
  }

  none
}

test "the first stay runs on through other lodges, and ends at another village" {
  expect last_day("Namche", ["Monjo", "Namche, Inn", "NAMCHE (3,440 m), Camp", "Thame", "Namche"])
    == 3
  expect last_day("Namche", ["Namche", "Namche Bazaar", "Namche"]) == 1
}

test "a stay may end with the trip" {
  trip = itinerary.read("Day 1: 1 Apr 2027\nOvernight: Jiri\nDay 2: 2 Apr\nOvernight: Jiri").trip
  expect find(trip, read_name("Jiri")).last_day == 2
}

test "case, spacing, bold, a link, a height and a lodge don't matter" {
  name =
    each(" upper  PISANG ", "**Upper Pisang**", "[Upper Pisang](a)", "Upper Pisang (3,300 m), Inn")
  expect last_day(name, ["Pisang", "Upper Pisang (3,310 m)", "Upper Pisang Camp"]) == 2
}

test "a village with the same name comes before one that has its words" {
  expect last_day("Pisang", ["Upper Pisang", "Pisang", "Lower Pisang"]) == 2
}

test "whole words find a longer or a shorter name" {
  name = each("Namche", "bazaar", "Namche-Bazaar", "Old Namche Bazaar")
  expect last_day(name, ["Monjo", "Namche Bazaar", "Thame", "namche bazaar"]) == 2
}

test "several villages are each named once, as they're first spelled" {
  expect choices("Pisang", ["Upper Pisang", "Chame", "Lower Pisang", "UPPER PISANG", "Pisang Camp"])
    == ["Upper Pisang", "Lower Pisang", "Pisang Camp"]
}

test "a part of a word, a lodge, a starting place or a name with no words finds nothing" {
  name = each("Thame", "Moonlight", "Kathmandu", "(1,400 m)", "**", "\u{2010}")
  expect choices(name, ["Thamel, Moonlight"]) is some([])
  expect choices("Thame", ["\u{2010}"]) is some([])
  expect choices("Kathmandu", []) is some([])
}

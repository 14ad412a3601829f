import server/scenarios { CommandResult }
import ./itinerary
import ./main { saved, trekshift, with_files }
import ./mistakes { Mistakes }
import ./request
import ./samples { edited, everest }
import ./shift { Shifted }
import ./texts { changed, mistakes_in, rest_after }

test "marks are told from other brackets" {
  found = brackets.find("] [Fixed: paid] [[acclimatization] [spare socks](kit.html) [open")
  expect found.map(bracket => of(bracket)) == [:fixed, :acclimatisation, none]
  expect found.map(bracket => bracket.is_link) == [false, false, true]
}

const helicopter = """
  ## Day 1 – Thu 8 Apr 2027 – Up
  Overnight: Lukla, Paradise Lodge

  ## Day 2 – Fri 9 Apr – Home
  Booking: Helicopter (fixed)

  ## Nights
  Lukla: 1 night

  """

test "a booking that says (fixed) is a mistake, and isn't moved" with scenarios {
  with_files(helicopter, "", () => {
    expect trekshift(each("insert trek.md --after 1", "check trek.md")) == CommandResult {
      exit_code: 1,
      stderr: "trek.md:5: (fixed) doesn't keep a day on its date. Write [fixed]\n",
    }

    expect saved() == helicopter
  })
}

test "(fixed) is prose in a fixed day or outside the days, and so is (fixed ropes)" with scenarios {
  days = helicopter.replace("Up", "The pass (fixed ropes)").replace("Home", "Home [fixed]")
  with_files("Our price (fixed) covers all meals.\n\n{days}", "", () => {
    expect trekshift("check trek.md") == CommandResult {
      stdout: "2 days, from Thu 8 Apr 2027 to Fri 9 Apr 2027. Its flights and permits are in order.\n",
    }
  })
}

// Ways to call a day fixed in round brackets.
const fixed_notes: List<Text> = [
  "(fixed)",
  "(FIXED)",
  "(Fixed: paid, in full)",
  "( fixed )",
  "(**fixed**)",
  "(fixed : paid (twice))",
  "(fixed: agreed on [Day 1])",
  "(early (fixed))",
  "(fixed: paid, and\nnot refunded)",
]

// The places in a day where a note can stand, each with the number of lines below its heading.
const note_places: List<(Text, Int)> = [
  (" NOTE\nOvernight: Jiri, Inn", 0),
  ("\nWe meet the lama NOTE.\nOvernight: Jiri, Inn", 1),
  ("\nBooking: Helicopter NOTE\nOvernight: Jiri, Inn", 1),
  ("\nOvernight: Jiri, Inn\n### Travel\n- Flight: A to B NOTE\r", 3),
  ("\nOvernight: Jiri, *Inn* NOTE", 1),
  ("\n**Overnight: Jiri NOTE, Inn**\r", 1),
]

// Adds a day after Day `after` of three. `middle` follows the date in the heading on line 4.
fn insert_beside(middle: Str, after: request.Positive) -> Shifted {
  text = "(fixed)\n## Day 1: 5 Apr 2027\nOvernight: Jiri\n## Day 2: 6 Apr{middle}\n## Day 3: 7 Apr\n\n---\n(fixed)\n"
  changed(text, rest_after(after), "Flight A to B: daily")
}

test "a day that's called fixed never moves, wherever and however that's said" {
  (note, (place, below)) = (each(fixed_notes), each(note_places))
  middle = place.replace("NOTE", note)
  expect insert_beside("{middle}\n[fixed]", 1) fails shift.Refused { .. }

  _ = insert_beside(middle, 1) catch Mistakes(found) {
    expect found.list.map(mistake => mistake.line) == [4 + below]
    expect found.list[0].message.ends_with("Write [fixed]")
    return
  }

  expect false
}

test "a day can be added after a marked one that's also called fixed, and isn't fixed itself" {
  middle = each(note_places).0.replace("NOTE", each(fixed_notes)) + "\n[fixed]"
  (kept, added) = insert_beside(middle, 2).text.cut_text("## Day 3")
  expect kept.ends_with("{middle}\n")
  expect not (try added).cut_text("## Day 4").0.lower_ascii().contains("fixed")
}

test "other words in round brackets are prose" {
  note = each("(fixed ropes)", "(not fixed)", "(fixed\nropes)", "(spare)", "(acclimatisation)")
  middle = each(note_places).0.replace("NOTE", note)
  expect insert_beside(middle, 1).text.contains("## Day 3: 7 Apr{middle}\n")
}

test "(fixed) is listed together with other mistakes" {
  text = edited(everest(), "Monastery guide", "Monastery guide (fixed)")
  last = "trek:40: (fixed) doesn't keep a day on its date. Write [fixed]"
  expect mistakes_in(edited(text, "Wed 7", "Tue 7"))
    == "trek:18: Day 3 should be dated Wed 7 Apr 2027\n{last}"
  expect mistakes_in(edited(text, "[Day 6]", "[Day 60]"))
    == "trek:4: [Day 60] isn't a day of this trip\n{last}"
}

test "a (fixed) in an Overnight line is no part of the lodge" {
  line = each("Jiri (fixed: see [the letter](mail.html)), Inn", "Jiri, Inn (Fixed).")
  expect itinerary.read(
    "Day 1: 5 Apr 2027 [fixed]\nOvernight: {line}"
  ).trip.days[0].night?.lodge.text == "Jiri, Inn"
}

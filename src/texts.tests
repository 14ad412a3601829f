// Reads or changes a whole text, as the commands do, for the tests that need no files.
import ./agency_file
import ./itinerary
import ./request { Action, Positive, Request, Title }
import ./samples { edited, everest }
import ./shift { Shifted }
import ./trip { Trip }

pub fn rest_after(day: Positive) -> Action { :insert(:after(day), 1, :rest, none) }

// Carries out a request that the text has no record of. `agency` is the text of the agency's file.
pub fn changed(
  text: Str,
  action: Action = rest_after(1),
  agency: Str = "",
  label: Title? = none,
) -> Shifted {
  shift.apply(itinerary.read(text), agency_file.read(agency), Request { action, label })
    else panic("it's a new request")
}

// The mistakes as they're printed, for a file that's called "trek".
pub fn mistakes_in(text: Str) -> Text {
  _ = itinerary.read(text) catch found { return found.describe("trek") }
  ""
}

pub fn mistaken_lines(text: Str) -> List<Int?> {
  _ = itinerary.read(text) catch found { return found.list.map(mistake => mistake.line) }
  []
}

// The trip that has these lines in its only day, on a Monday.
pub fn trip_with(lines: Str) -> Trip { itinerary.read("Day 1: 5 Apr 2027\n{lines}\n").trip }

// The mistakes in the example, after one edit.
pub fn example_mistakes(phrase: Str, replacement: Str) -> Text {
  mistakes_in(edited(everest(), phrase, replacement))
}

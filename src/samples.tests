// The example files, and other texts that several modules' tests start from.
import ./agency { Agency }
import ./agency_file

const everest_bytes: [u8] = embed "../examples/everest.md"
const agency_bytes: [u8] = embed "../examples/agency.txt"

pub fn supplied() -> Agency { agency_file.read(agency_text()) }
pub fn agency_text() -> Text { agency_bytes.utf8() else panic("the example is UTF-8") }
pub fn everest() -> Text { everest_bytes.utf8() else panic("the example is UTF-8") }

// Replaces a phrase that occurs exactly once.
pub fn edited(text: Str, phrase: Str, replacement: Str) -> Text {
  require text.count(phrase) == 1

  text.replace(phrase, replacement)
}

pub const daily_flights = "Flight Kathmandu to Lukla: daily\nFlight Lukla to Kathmandu: daily\n"

pub const two_lodges = """
  ## Day 1 – Mon 5 Apr 2027 – Walk up
  Overnight: Namche Bazaar, Hotel Khangri

  ## Day 2 – Tue 6 Apr 2027 – Market day
  Overnight: Namche Bazaar, Panorama Lodge

  ## Day 3 – Wed 7 Apr 2027 – Walk to Thame
  Overnight: Thame, Valley View

  ## Day 4 – Thu 8 Apr 2027 – Walk out

  ## Nights

  - Namche Bazaar: 2 nights
  - Thame: 1 night

  """

pub const two_pisangs = """
  ## Day 1 – Mon 4 Oct 2027 – The high path
  Overnight: Upper Pisang, Mountain View

  ## Day 2 – Tue 5 Oct 2027 – Across the river
  Overnight: Pisang, Eco Cottage

  ## Day 3 – Wed 6 Oct 2027 – Walk out

  ## Nights

  - Upper Pisang: 1 night
  - Pisang: 1 night

  """

// Ways to write one name, in either file.
pub const name_styles: List<Text> = [
  "Lo Manthang",
  "LO  MANTHANG",
  "Lo\u{a0}Manthang",
  "Lo Manthang (3,840 m)",
  "Lo Manthang (3,840\u{a0}m)",
  "**Lo Manthang**",
  "_Lo Manthang_",
  "[Lo Manthang](wiki/Lo_(town))",
]

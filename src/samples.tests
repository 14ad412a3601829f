// The example files, which several modules' tests start from.
import ./agency { Agency }
import ./agency_file

const everest_bytes: [u8] = embed "../examples/everest.md"
const agency_bytes: [u8] = embed "../examples/agency.txt"

pub fn supplied() -> Agency { agency_file.read(agency_text()) }
pub fn agency_text() -> Text { agency_bytes.utf8() else panic("the example is UTF-8") }
pub fn everest() -> Text { everest_bytes.utf8() else panic("the example is UTF-8") }

// Replaces a phrase that occurs exactly once.
pub fn edited(text: Str, phrase: Str, replacement: Str) -> Text {
  require text.count(phrase) == 1

  text.replace(phrase, replacement)
}

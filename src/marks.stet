// The marks that say what may be done with a day, and the "(fixed)" that only looks like one.
import ./brackets { Bracket }
import ./emphasis
import ./markup
import ./notes

pub type Mark = fixed | spare | acclimatisation

// Reads "[spare]", or one with a reason, such as "[fixed: paid in full]".
pub fn of(bracket: Bracket) -> Mark? {
  if bracket.is_link { return none }
  word = bracket.text.cut(':').0.trim().lower_ascii()
  if word == "acclimatization" { :acclimatisation } else { Mark.from_name(word) }
}

pub fn find(line: Str) -> List<Mark> { brackets.find(line).filter_map(bracket => of(bracket)) }

// Whether a line has "(fixed)" or "(fixed: a reason)". Neither is a mark.
pub fn has_fixed_note(line: Str) -> Bool { without_fixed_notes(line) != line }

pub fn without_fixed_notes(line: Str) -> Text {
  var kept = "", rest = line
  while rest.find('(') is some(at) {
    inside = rest[at + 1..]
    is_fixed_note = inside.find_in(ascii_set("():")) is some(end)
      and inside[end] != '('
      and markup.undecorated(inside[..end]).equals_no_case_ascii("fixed")
    if not is_fixed_note {
      kept += rest[..at + 1]
      rest = inside
      continue
    }

    // A reason may run on into the next line.
    size = notes.leading_size(rest[at..])
    kept += rest[..at]
    rest = rest[if size > 0 { at + size } else { rest.trim_end().size }..]
    rest = rest[emphasis.close_gap(edit kept, rest)..]
  }

  kept + rest
}

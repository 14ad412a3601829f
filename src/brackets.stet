// Square brackets, which hold a mark, a reference, an aside or the text of a link.
import ./emphasis
import ./lookalikes
import ./notes

// The text between a pair of square brackets, and where it starts and ends in its line. The rest of
// the line begins at `after`, which is past the address of a link.
pub data Bracket { text: Text, start: Size, end: Size, after: Size, is_link: Bool }

pub fn find(line: Str) -> List<Bracket> {
  var found = List<Bracket>(), opened: Size? = none
  for at, byte in line.bytes {
    if byte == '[' { opened = at + 1 }
    if byte == ']' and opened.take() is some(start) {
      found.push(Bracket {
        text: line[start..at],
        start,
        end: at,
        after: at + 1 + address_size(line[at + 1..]),
        is_link: line.get(at + 1) == '(',
      })
    }
  }

  found
}

fn address_size(text: Str) -> Size { notes.leading_size(text[..text.find_or_end('[')]) }

// What follows each "[" that `find` passes over, because the line ends or another opens first.
pub fn unclosed(line: Str) -> List<Str> {
  line.split('[').list()[1..].filter(part => not part.has(']'))
}

// Puts each link's text in its place.
pub fn unlinked(line: Str) -> Text {
  var kept = "", done = 0
  for link in find(line).filter(bracket => bracket.is_link) {
    kept += line[done..link.start - 1] + link.text
    done = link.after
  }

  kept + line[done..]
}

// Removes marks, references and asides, with the spaces before them. Other links stay.
pub fn strip(line: Str) -> Text {
  strip_where(line, bracket => not bracket.is_link or lookalikes.is_only_a_reference(bracket.text))
}

pub fn strip_where(line: Str, is_unwanted: fn(Bracket) -> Bool) -> Text {
  var kept = "", done = 0
  for bracket in find(line) {
    if not is_unwanted(bracket) { continue }
    kept.add(line[done..bracket.start - 1])
    done = bracket.after + emphasis.close_gap(edit kept, line[bracket.after..])
  }

  kept + line[done..]
}

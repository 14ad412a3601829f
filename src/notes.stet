// Notes in parentheses, such as the height in "Namche (3,440 m)".
import unicode
import ./dates

// Removes each "(3,440 m)", which may be given with a name in one place and not in another.
pub fn strip_heights(value: Str) -> Text { strip_where(value, is_height) }

pub fn is_height(note: Str) -> Bool {
  unicode.trim_where(note, c => c.is_digit() or dates.is_gap(c)) is "m" | "ft"
}

// Removes all that's in parentheses.
pub fn strip(value: Str) -> Text { strip_where(value, _ => true) }

fn strip_where(value: Str, is_unwanted: fn(Str) -> Bool) -> Text {
  parts = value.split('(').list()
  var kept: Text = parts[0]
  for part in parts[1..] {
    (inside, after) = part.cut(')')
    if after is some(rest) and is_unwanted(inside) {
      kept = kept.trim_end() + rest
    } else {
      kept += "({part}"
    }
  }

  kept
}

// The size of the "(note)" that `text` begins with, or 0. It may have parentheses of its own.
pub fn leading_size(text: Str) -> Size {
  var depth = 0
  for at, byte in text.bytes {
    if byte == '(' { depth += 1 }
    if depth == 0 { break }
    if byte == ')' { depth -= 1 }
    if depth == 0 { return at + 1 }
  }

  0
}

// The names of the reservations in a day's details, as they're compared and listed.
import unicode
import ./brackets { Bracket }
import ./details
import ./lookalikes
import ./marks
import ./markup
import ./notes
import ./references
import ./trip { Name }

pub fn booking(line: Str) -> Name {
  Name(notes.strip_heights(value_of(brackets.strip_where(line, is_mark_or_reference))))
}

pub fn ticket(line: Str) -> Name {
  Name(notes.strip_heights(value_of(brackets.strip_where(line, is_outside_a_name))))
}

// A day that's added after this one has to name the same lodge.
pub fn lodge(overnight: Str) -> Name {
  Name(notes.strip_heights(without_notes_on_village(value_of(repeatable(overnight)))))
}

// What an added day repeats of an Overnight line. The rest is only about the line's own day.
pub fn repeatable(overnight: Str) -> Text {
  marks.without_fixed_notes(brackets.strip_where(overnight, is_outside_a_name))
}

fn value_of(line: Str) -> Text {
  details.plain_value(line.cut(':').1 else panic("it has a label"))
}

// A link can have any text, so it's only a reference if it has no words of its own.
fn is_mark_or_reference(bracket: Bracket) -> Bool {
  if bracket.is_link { return lookalikes.is_only_a_reference(bracket.text) }
  marks.of(bracket) is not none or references.is_meant_as_one(bracket.text)
}

// With a lodge or a flight, "[3,440 m]" is a height. With a booking, it may be a length of rope.
fn is_outside_a_name(bracket: Bracket) -> Bool {
  is_mark_or_reference(bracket) or (not bracket.is_link and notes.is_height(bracket.text))
}

// Leaves out the notes in "Kathmandu (Thamel) [1], Hotel Shanker", but none after the lodge.
fn without_notes_on_village(value: Str) -> Text {
  start = value.find_in(ascii_set(",([")) else return value
  var rest = value[start..]
  while after_note(rest) is some(after) { rest = after.trim_start_chars(ascii_set("*_")) }

  if rest.size == value.size - start { value } else { markup.undecorated(value[..start]) + rest }
}

// What follows the note that `text` begins with, in either kind of bracket.
fn after_note(text: Str) -> Str? {
  note = unicode.split_prefix_where(text, c => c.is_space() or c is '*' | '_').1
  if note.starts_with("[") { return note.cut(']').1 }
  size = notes.leading_size(note)
  if size > 0 { note[size..] } else { none }
}

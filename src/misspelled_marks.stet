// Recognizes a mark that wouldn't be read. A day whose mark was overlooked would lose its
// protection.
import ./brackets { Bracket }
import ./day_lines
import ./details
import ./marks
import ./markup
import ./words

// What's wrong with a bracket in `line` that isn't a reference, if it was probably meant as a mark.
// `is_row` says whether the line is an overview's row.
pub fn problem_with(bracket: Bracket, line: Str, is_row: Bool) -> Text? {
  if bracket.is_link {
    if marks.of(Bracket { ..bracket, is_link: false }) is none { return none }
    return "[{bracket.text}] is read as a link. Put a space after it"
  }

  if marks.of(bracket) is not none or not is_misspelled(bracket.text, line, is_row) { return none }
  "[{bracket.text}] should be [fixed], [spare] or [acclimatisation]"
}

// One problem for each mark that's opened in a line and isn't closed there.
pub fn unclosed_in(line: Str) -> List<Text> {
  brackets.unclosed(line)
    .filter(text => starts_like_a_mark(text))
    .map(_ => "a mark has to be all on one line, with no other brackets inside it")
}

// The likelier a line is to have a mark, the less a bracket in it has to look like one.
fn is_misspelled(text: Str, line: Str, is_row: Bool) -> Bool {
  if starts_like_a_mark(text) or is_like_a_protecting_mark(text) { return true }
  if is_row { return false }

  // Other words in a booking's brackets are part of its name.
  label = details.read(line)?.label
  if label == :booking { return is_like_spare(text) }

  is_where_marks_go = day_lines.read_heading(line) is not none or label is not none
  is_where_marks_go and text.bytes.count(byte => byte.is_letter()) > 1
}

fn starts_like_a_mark(text: Str) -> Bool {
  plain = markup.undecorated(text).lower_ascii()
  ["fix", "spare", "accl"].any(start => plain.starts_with(start))
}

// Such as [fxed], [date fixed] or [aclimatisation]. A missed [spare] only leaves a day unused.
fn is_like_a_protecting_mark(text: Str) -> Bool {
  name = text.cut(':').0.lower_ascii()
  found = words.split(name)
  ["fixed", "acclimatisation", "acclimatization"].any(
    mark => found.has(mark) or (found is [word] and is_one_slip_from(word, mark))
  )
}

// Such as [sprae] or [spar: for bad weather].
fn is_like_spare(text: Str) -> Bool {
  is_one_slip_from(text.cut(':').0.trim().lower_ascii(), "spare")
}

// Whether at most one letter was added, left out or mistyped, or two were swapped.
fn is_one_slip_from(word: [u8], right: [u8]) -> Bool {
  var at = 0
  while at < min(word.size, right.size) and word[at] == right[at] { at += 1 }

  match (word[at..], right[at..]) {
    ([], rest) | (rest, []) => rest.size <= 1
    (a, b) => a[1..] == b
      or a == b[1..]
      or a[1..] == b[1..]
      or (a.size > 1 and b.size > 1 and a[0] == b[1] and a[1] == b[0] and a[2..] == b[2..])
  }
}

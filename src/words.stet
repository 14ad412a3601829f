// Cuts a text into words, where only those in English matter.
import scan

// The runs of ASCII letters, in the case that they have.
pub fn split(text: Str) -> List<Str> {
  text.split_in(ascii_set_where(c => not c.is_letter())).filter(word => not word.is_empty())
}

// Moves past a run of letters and digits, or else past one character.
pub fn skip(edit scanner: scan.Scanner) {
  if scanner.eat_while(ascii_set_where(c => c.is_letter() or c.is_digit())).is_empty() {
    _ = scanner.next()
  }
}

// The same, but an opening square bracket takes all that it holds along with it.
pub fn skip_with_brackets(edit scanner: scan.Scanner) {
  if scanner.eat("[") { _ = scanner.eat_until(']') } else { skip(edit scanner) }
}

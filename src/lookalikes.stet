// Recognizes a bracket that was probably meant as a reference. Taken for an aside, it would be left
// behind by a change.
import scan
import ./dates
import ./joiners

const number_words = "one two three four five six seven eight nine ten eleven twelve thirteen fourteen fifteen sixteen seventeen eighteen nineteen twenty"

// `number` has one or two digits, and `initial` is the D or the N of "11D/10N". A `link` is a
// comma, a colon or a word such as "to".
type Token = day | number | number_word | year | month | weekday | initial | link | other

// Such as [Day six], [10 april], [Saturday 10th], [10/04/2027] or [11D/10N].
pub fn is_like_a_reference(text: Str) -> Bool {
  tokens = tokens_in(text)
  if tokens is [:day, :number | :number_word, ..] { return true }

  for at in 0..tokens.size {
    match tokens[at..] {
      [:number, :month | :weekday, ..] | [:month | :weekday, :number, ..] => return true
      [:number, :number, :number | :year, ..] | [:year, :number, :number, ..] => return true
      [:number, :initial, :number, :initial, ..] => return true
      else => {}
    }
  }

  false
}

// Whether it has no words of its own, unlike [Concert on 10 April].
pub fn is_only_a_reference(text: Str) -> Bool {
  is_like_a_reference(text) and not tokens_in(text).has(:other)
}

// Other punctuation is passed over, and so are the small words of a date.
fn tokens_in(text: Str) -> List<Token> {
  var scanner = scan.new(text), tokens = List<Token>()
  while not scanner.is_at_end() {
    number = scanner.eat_while(dates.digits).size
    if number > 0 {
      tokens.push(if number <= 2 { :number } else if number == 4 { :year } else { :other })
    }

    word: Text = scanner.eat_while(dates.letters)
    if word.lower_ascii() is not "" | "the" | "of" | "st" | "nd" | "rd" | "th" {
      tokens.push(word_token(word))
    }

    if number == 0 and word.is_empty() and scanner.next() is some(',' | ':') { tokens.push(:link) }
  }

  tokens
}

fn word_token(word: Str) -> Token {
  lower = word.lower_ascii()
  if lower is "day" | "days" { return :day }
  if joiners.is_reference_word(lower) { return :link }
  if lower is "d" | "n" { return :initial }
  if number_words.words().has(lower) { return :number_word }
  if dates.is_month_name(word) { return :month }
  if dates.weekday_named(word) is not none { :weekday } else { :other }
}

// Recognizes a bracket that was probably meant as a mark or a reference. Taken for an aside, it
// would leave a day unprotected, or be left behind by a change.
import scan
import ./dates

const number_words = "one two three four five six seven eight nine ten eleven twelve thirteen fourteen fifteen sixteen seventeen eighteen nineteen twenty"

// `number` has one or two digits, and `initial` is the D or the N of "11D/10N". A `link` is a
// comma, a colon or a word such as "to".
type Token = day | number | number_word | year | month | weekday | initial | link | other

// Such as [Day six], [10 april], [Saturday 10th], [10/04/2027] or [11D/10N].
pub fn is_like_a_reference(text: Str) -> Bool {
  tokens = tokens_in(text)
  if tokens is [:day, :number | :number_word, ..] { return true }

  for at in 0..tokens.size {
    match tokens[at..] {
      [:number, :month | :weekday, ..] | [:month | :weekday, :number, ..] => return true
      [:number, :number, :number | :year, ..] | [:year, :number, :number, ..] => return true
      [:number, :initial, :number, :initial, ..] => return true
      else => {}
    }
  }

  false
}

// Whether it has no words of its own, unlike [Concert on 10 April].
pub fn is_only_a_reference(text: Str) -> Bool {
  is_like_a_reference(text) and not tokens_in(text).has(:other)
}

// Other punctuation is passed over, and so are the small words of a date.
fn tokens_in(text: Str) -> List<Token> {
  var scanner = scan.new(text), tokens = List<Token>()
  while not scanner.is_at_end() {
    number = scanner.eat_while(dates.digits).size
    if number > 0 {
      tokens.push(if number <= 2 { :number } else if number == 4 { :year } else { :other })
    }

    word: Text = scanner.eat_while(dates.letters)
    if word.lower_ascii() is not "" | "the" | "of" | "st" | "nd" | "rd" | "th" {
      tokens.push(word_token(word))
    }

    if number == 0 and word.is_empty() and scanner.next() is some(',' | ':') { tokens.push(:link) }
  }

  tokens
}

fn word_token(word: Str) -> Token {
  lower = word.lower_ascii()
  if lower is "day" | "days" { return :day }
  if lower is "to" | "and" | "or" | "until" { return :link }
  if lower is "d" | "n" { return :initial }
  if number_words.words().has(lower) { return :number_word }
  if dates.is_month_name(word) { return :month }
  if dates.weekday_named(word) is not none { :weekday } else { :other }
}

// Such as [fxed], [date fixed] or [aclimatisation]. A missed [spare] only leaves a day unused.
pub fn is_like_a_protecting_mark(text: Str) -> Bool {
  words = text.cut(':').0
    .lower_ascii()
    .split_in(ascii_set_where(c => not c.is_letter()))
    .filter(word => not word.is_empty())
    .map(word => copy word)
  ["fixed", "acclimatisation", "acclimatization"].any(
    mark => words.has(mark) or (words is [word] and is_one_slip_from(word, mark))
  )
}

// Such as [sprae] or [spar: for bad weather].
pub fn is_like_spare(text: Str) -> Bool {
  is_one_slip_from(text.cut(':').0.trim().lower_ascii(), "spare")
}

// Whether at most one letter was added, left out or mistyped, or two were swapped.
fn is_one_slip_from(word: [u8], right: [u8]) -> Bool {
  var at = 0
  while at < min(word.size, right.size) and word[at] == right[at] { at += 1 }

  match (word[at..], right[at..]) {
    ([], rest) | (rest, []) => rest.size <= 1
    (a, b) => a[1..] == b
      or a == b[1..]
      or a[1..] == b[1..]
      or (a.size > 1 and b.size > 1 and a[0] == b[1] and a[1] == b[0] and a[2..] == b[2..])
  }
}

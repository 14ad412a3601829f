import ./mistakes { Mistakes }
import ./texts { example_mistakes, trip_with }

test "a misspelled mark is a mistake in a day's prose too" {
  mark = each("[fxed]", "[date fixed]", "[aclimatisation]")
  expect example_mistakes("your own.", "your own. {mark}")
    == "trek:54: {mark} should be [fixed], [spare] or [acclimatisation]"
}

test "a mark that can't be read is a mistake, and doesn't leave its day unprotected" {
  unclosed = "a mark has to be all on one line, with no other brackets inside it"
  (mark, problem) = each(
    ("[fixed: as agreed on [Day 1]]", unclosed),
    ("[fixed: see [the letter](mail.html)]", unclosed),
    ("[fixed: paid in full, and\nthe lama is away after that]", unclosed),
    ("[Acclimatisation", unclosed),
    ("[fixed](paid)", "[fixed] is read as a link. Put a space after it"),
    ("[**fixed**]", "[**fixed**] should be [fixed], [spare] or [acclimatisation]"),
  )
  expect example_mistakes("your own.", "your own. {mark}") == "trek:54: {problem}"
}

test "a link or an aside isn't taken for a broken mark" {
  text = each("[fixed ropes](kit.html)", "[our\nkit list](kit.html)", "[see [1]]", ":-[")
  expect example_mistakes("your own.", "your own. {text}") == ""
}

// Each way to drop, double, mistype or swap one letter.
fn typos(word: Str) -> List<Text> {
  var found = List<Text>()
  for at in 0..word.size {
    (before, letter, after) = (word[..at], word[at..at + 1], word[at + 1..])
    found += ["{before}{after}", "{before}{letter}{letter}{after}", "{before}k{after}"]
    if after != "" { found.push("{before}{after[..1]}{letter}{after[1..]}") }
  }

  found
}

test "a mark that protects a day is read or is a mistake, whatever slip is made in it" {
  for word in ["fixed", "acclimatisation", "acclimatization"] {
    for slip in typos(word) + ["{word}", "date {word}", "paid, {word}", "{word} day"] {
      for mark in ["[{slip}]", "[{slip.upper_ascii()}: as agreed]", "[*{slip}*]"] {
        day = trip_with("We meet the lama. {mark}").days[0].value catch _ { continue }
        expect day.is_fixed or day.is_acclimatisation
      }
    }
  }
}

test "a misspelled mark isn't taken for part of a booking's name" {
  for word in ["fixed", "spare", "acclimatisation"] {
    for slip in typos(word).filter(slip => slip != word) {
      expect trip_with("Booking: Porters [{slip}]") fails Mistakes { .. }
    }
  }
}

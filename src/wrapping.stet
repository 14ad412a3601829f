// Finds the lines that an author meant as one. A line is wrapped onto those straight below it that
// are indented further, and have no bullet or label of their own.
import unicode
import ./brackets
import ./details
import ./markup
import ./notes
import ./outline { Line }

const tab_width = 4

// Groups each line with those that it's wrapped onto.
pub fn whole_lines(lines: [Line]) -> List<List<Line>> {
  var found = List<List<Line>>()
  for line in lines {
    if edit found.last() is some(whole) and is_wrapped_onto(whole[0].text, line.text) {
      whole.push(line)
    } else {
      found.push([line])
    }
  }

  found
}

fn is_wrapped_onto(first: Str, next: Str) -> Bool {
  if not markup.has_text(first) or markup.heading_level(first) > 0 { return false }

  // Two lines of a quotation are compared from its ">".
  quote = first[..first.skip(0, ascii_set(" >"))].trim_end()
  (above, below) = match next.strip_prefix(quote) {
    some(quoted) => (first[quote.size..], quoted)
    none => (first, next)
  }

  indentation(below) > indentation(above)
    and markup.has_text(below)
    and not markup.has_bullet(below)
    and not has_label(below)
}

fn indentation(line: Str) -> Int {
  var column = 0
  for c in line.chars {
    if not c.is_space() { break }
    column += if c == '\t' { tab_width - column % tab_width } else { 1 }
  }

  column
}

// A detail's label, or one such as "Meals:" or "Walking time:", which has a capital and at most
// three words. A colon in a sentence, a time, a link or a mark doesn't make one.
fn has_label(line: Str) -> Bool {
  if details.read(brackets.strip(line)) is not none { return true }

  (name, some(value)) = line.cut(':') else return false
  label = notes.strip(markup.undecorated(name))
  label.char_list().first() is some(c)
    and unicode.is_upper(c)
    and unicode.words(label).size <= 3
    and label.find_in(ascii_set("[(0123456789")) is none
    and not value.starts_with("/")
}

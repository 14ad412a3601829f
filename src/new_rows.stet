// Makes an overview's row for an added day, in the style of the row above it.
import unicode
import ./emphasis
import ./markup { Heading }
import ./outline { Line }
import ./rows { Column, Form, Row }

// The parts that an added row is made from. A link's address would be about the wrong day.
pub fn pattern(above: Row, form: Form) -> Heading {
  (rows.read(Line { ..above.line, text: markup.unlinked(above.line.text) }, form) else above).parts
}

// A list's row as a heading that can be given a new title, and any bracket that closes its number.
pub fn as_heading(parts: Heading) -> (Text, Heading) {
  var closing = "", between = parts.between[..]
  if parts.lead.has('[') and between.cut(']') is (inside, some(after)) {
    closing = "{inside[..inside.skip(0, ascii_set("*_"))]}]"
    between = after
  }

  // A title that touched the number would hide it, as after "Day 1→Climb".
  gap = if between.char_list().first() is some(c) and not markup.is_divider(c) { " " } else { "" }

  // With no date, the title is the end of the line, as it is after a date.
  if parts.date is none {
    return (closing, Heading { ..parts, between: "", rest: gap + between })
  }

  (closing, Heading { ..parts, between: gap + between })
}

// A list's new row may be left with half of a bold word from the row above, as in "To **Namche**".
pub fn with_marks_paired(line: Str, title: Str) -> Text {
  text = line.trim_end()
  ending = line[text.size..]
  closers = emphasis.missing_closers(text.trim_start().trim_prefix("* ").replace(title, "title"))
  if text.strip_suffix(closers) is some(bare) { bare + ending } else { text + closers + ending }
}

// Whether a row that's added to this table has cells that are left empty.
pub fn has_cells_to_fill(columns: [Column]) -> Bool {
  columns.count(column => column == :other) > 1
}

// The row for an added day. `above` is the line above it, and `parts` is that line with the added
// day's number and date.
pub fn in_table(above: Str, columns: [Column], parts: Heading, date: Str, title: Str) -> Text {
  (margin, opening) = parts.lead.cut('|')
  date_opening = unicode.split_suffix_where(parts.between, c => c is '*' | '_' | '(').1
  texts = rows.cell_texts(above)

  var cells = List<Text>()
  for at, column in columns {
    cells.push(match column {
      :day => alone("{opening else margin}{parts.number}", parts.between + parts.rest)
      :date => alone("{date_opening}{date}", parts.rest)
      :night => texts.get(at) else ""
      :other => if columns.find(:other) == at { escaped(title) } else { "" }
    })
  }

  inside = joined(cells)
  ending = if above.ends_with("\r") { "\r" } else { "" }
  if opening is not none { return "{margin}|{inside}|{ending}" }
  "{inside.trim()}{if cells.size == 1 or cells.last() == "" { " |" } else { "" }}{ending}"
}

// A number or a date without the words that come `after` it, but with its own stop and marks.
fn alone(text: Str, after: Str) -> Text {
  stop = after[..after.skip(0, ascii_set(".:"))]
  "{unicode.trim(text)}{stop}{emphasis.missing_closers(text)}"
}

// The cells of a row, unpadded and without the "|" at either end.
pub fn joined(cells: [Text]) -> Text {
  cells.map(cell => if cell.is_empty() { " " } else { " {cell} " }).join("|")
}

pub fn escaped(text: Str) -> Text { text.replace("|", "\\|") }

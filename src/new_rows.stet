// Makes an overview's row for an added day, in the style of the row above it. emphasis.stet says
// how its bold and italics differ from a heading's.
import unicode
import ./brackets
import ./dates
import ./day_lines { DayLine }
import ./emphasis
import ./markup
import ./outline { Line }
import ./rows { Column, Form, Row }
import ./shapes { NewDay, Shape }

// The parts that an added row is made from. A link's address would be about the wrong day.
pub fn pattern(above: Row, form: Form) -> DayLine {
  (rows.read(Line { ..above.line, text: brackets.unlinked(above.line.text) }, form)
    else above).parts
}

// The row for an added day in a list. `above` is the pattern of the row above it.
pub fn in_list(above: DayLine, day: NewDay) -> Text {
  (bracket, parts) = ready_for_title(above)
  shape = Shape(parts, day)
  var text = followed_if_possible(shape, day.title, none)
  if shape.needs_dash(text) { text = followed_if_possible(shape, day.title, " – ") }

  text.insert(text.skip(parts.lead.size, dates.digits), bracket)
  with_emphasis_paired(text, day.title)
}

fn followed_if_possible(shape: Shape, title: Str, dash: Str?) -> Text {
  shape.followed(title, dash) else shape.with_dashes(title)
}

// Returns any bracket that closes a row's number, and the rest of the row in a heading's parts.
fn ready_for_title(parts: DayLine) -> (Text, DayLine) {
  var closing = "", between = parts.between[..]
  if parts.lead.has('[') and between.cut(']') is (inside, some(after)) {
    closing = "{inside[..inside.skip(0, ascii_set("*_"))]}]"
    between = after
  }

  // A title that touched the number would hide it, as after "Day 1→Climb".
  gap = if between.char_list().first() is some(c) and not markup.separates_in_day_line(c) {
    " "
  } else {
    ""
  }

  // With no date, the title is the end of the line, as it is after a date.
  if parts.date is none {
    return (closing, DayLine { ..parts, between: "", rest: gap + between })
  }

  (closing, DayLine { ..parts, between: gap + between })
}

// A list's new row may be left with half of a bold word from the row above, as in "To **Namche**".
fn with_emphasis_paired(line: Str, title: Str) -> Text {
  text = line.trim_end()
  ending = line[text.size..]
  closers = emphasis.missing_closers(text.trim_start().trim_prefix("* ").replace(title, "title"))
  if text.strip_suffix(closers) is some(bare) { bare + ending } else { text + closers + ending }
}

// Whether a row that's added to this table has cells that are left empty.
pub fn has_cells_to_fill(columns: [Column]) -> Bool {
  columns.count(column => column == :other) > 1
}

// The row for an added day in a table. `above` is the line above it, and `parts` is its pattern.
pub fn in_table(above: Str, columns: [Column], parts: DayLine, day: NewDay) -> Text {
  (margin, opening) = parts.lead.cut('|')
  date_opening = unicode.split_suffix_where(parts.between, c => c is '*' | '_' | '(').1
  texts = rows.cell_texts(above)

  var cells = List<Text>()
  for at, column in columns {
    cells.push(match column {
      :day => alone("{opening else margin}{day.number}", parts.between + parts.rest)
      :date => alone("{date_opening}{day.date}", parts.rest)
      :night => texts.get(at) else ""
      :other => if columns.find(:other) == at { escaped(day.title) } else { "" }
    })
  }

  inside = joined(cells)
  ending = if above.ends_with("\r") { "\r" } else { "" }
  if opening is not none { return "{margin}|{inside}|{ending}" }
  "{inside.trim()}{if cells.size == 1 or cells.last() == "" { " |" } else { "" }}{ending}"
}

// A number or a date without the words that come `after` it, but with its own stop, bold and
// brackets.
fn alone(text: Str, after: Str) -> Text {
  stop = after[..after.skip(0, ascii_set(".:"))]
  "{unicode.trim(text)}{stop}{emphasis.missing_closers(text)}"
}

// The cells of a row, unpadded and without the "|" at either end.
pub fn joined(cells: [Text]) -> Text {
  cells.map(cell => if cell.is_empty() { " " } else { " {cell} " }).join("|")
}

pub fn escaped(text: Str) -> Text { text.replace("|", "\\|") }

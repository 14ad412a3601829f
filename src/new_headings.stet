// Makes an added day's heading, in the shape of the one before it. emphasis.stet says how its bold
// and italics differ from a row's.
import unicode
import ./day_lines { DayLine }
import ./emphasis
import ./shapes { NewDay, Shape }
import ./titles

// The real title may have signs of its own, so a shape is tried with this one.
const plain_title = "Title"

pub fn write(previous: DayLine, day: NewDay) -> Text {
  shape = without_uneven_emphasis(Shape(previous, day))
  text = followed_if_sound(shape, day.title, none)
  if shape.needs_dash(text) { followed_if_sound(shape, day.title, " – ") } else { text }
}

// The shape is only followed if that gives a heading with no stray bold or italics.
fn followed_if_sound(shape: Shape, title: Str, dash: Str?) -> Text {
  is_sound = shape.followed(plain_title, dash) is some(line)
    and emphasis.find(line).strays.is_empty()
    and day_lines.read_heading(line) is not none
  if is_sound and shape.followed(title, dash) is some(text) { return text }
  shape.with_dashes(title)
}

// Leaves out bold or italics that are on only a part of the title, and any sign with no partner.
fn without_uneven_emphasis(shape: Shape) -> Shape {
  line = shape.line()
  rest_start = line.size - shape.rest.size
  found = emphasis.find(line)
  var unwanted = Set.of(found.strays)
  for at in found.strays {
    next = line.get(line.skip(at, ascii_set("*_"))) else ' '
    if line.get(at - 1) == ' ' and not emphasis.is_of_a_word(next) { unwanted.add(at - 1) }
  }

  is_title_first = titles.cut_at_any_sign(shape.between) is not none
  (side, start) = if is_title_first {
    (shape.between, shape.front.size)
  } else {
    (shape.rest, rest_start)
  }

  if titles.cut_at_any_sign(side) is some(title) {
    first = start + title.before.size
    end = first + title.words.size
    for pair in found.pairs {
      is_uneven = pair.open >= start and (first <= pair.open < end or first <= pair.close < end)

      // Words on the far side of the date go too.
      if is_uneven or (is_title_first and pair.open >= rest_start) {
        unwanted.extend([pair.open, pair.close])
      }
    }
  }

  Shape {
    ..shape,
    between: without_positions(shape.between, shape.front.size, unwanted),
    date: without_positions(shape.date, shape.front.size + shape.between.size, unwanted),
    rest: without_positions(shape.rest, rest_start, unwanted),
  }
}

// `part` begins at `start` in the line, and `unwanted` has positions there.
fn without_positions(part: Str, start: Int, unwanted: Set<Size>) -> Text {
  var kept = ""
  for (at, c) in unicode.char_indices(part) {
    if not unwanted.has(start + at) { kept.push_char(c) }
  }

  kept
}

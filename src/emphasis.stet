// Pairs up the "*" and "_" that make bold and italics. Three things are made from a day's title,
// and each treats bold on a part of it, as in "**Namche** by noon", in its own way:
//
// - An added heading leaves it out, and has "Rest day in Namche". It has to know which sign closes
//   which, so it uses `find`, which takes the signs in "old_town" and "5 * 2" for text.
// - An added row keeps what opens before the title, and has "**Rest day in Namche**".
// - `overview` keeps the title's own, and has "**Namche** by noon".
//
// The last two only mend a piece that was cut from a line, with `missing_closers` and
// `missing_opener`. Those count every sign, and brackets too, so they can't stand in for `find`.

// The positions of a sign that opens, and of the one that closes it. Bold has two such pairs.
pub data Pair { open: Size, close: Size }

// `pairs` is in the order in which they close. `strays` has the signs that have no partner.
pub data Emphasis { pairs: List<Pair> = [], strays: List<Size> = [] }

pub fn find(line: [u8]) -> Emphasis {
  var found = Emphasis {}, open = List<Size>(), end: Size = 0
  for run in line.chunks_by(byte => byte) {
    start = end
    end += run.size
    (before, after) = (line.get(start - 1) else ' ', line.get(end) else ' ')
    if not is_emphasis(before, run, after) { continue }

    var at = start
    if closes(before, run.size, after, size_of_last_run(open)) {
      while at < end and open.last() is some(partner) and line[partner] == run[0] {
        found.pairs.push(Pair { open: partner, close: at })
        _ = open.pop()
        at += 1
      }
    }

    for position in at..end {
      if after.is_space() { found.strays.push(position) } else { open.push(position) }
    }
  }

  found.strays += open
  found
}

// The signs in "5 * 2", "old_town" and "5\*" are only text.
fn is_emphasis(before: u8, run: [u8], after: u8) -> Bool {
  is_alone = run.size == 1 and before.is_space() and after.is_space()
  is_in_word = run[0] == '_' and is_of_a_word(before) and is_of_a_word(after)
  run[0] is '*' | '_' and not is_alone and not is_in_word and before != '\\'
}

// Whether a run of `size` signs closes the last one, which has `open_size`. "***" may be closed in
// two steps, or may close two runs, but the "*" of "**A 5* hotel**" closes nothing.
fn closes(before: u8, size: Int, after: u8, open_size: Int) -> Bool {
  ends_a_word = not before.is_space() and before != '(' and not is_of_a_word(after)
  size == open_size or (ends_a_word and (size > open_size or open_size >= 3))
}

fn size_of_last_run(positions: [Size]) -> Int {
  var start = max(positions.size - 1, 0)
  while start > 0 and positions[start - 1] + 1 == positions[start] { start -= 1 }
  positions.size - start
}

pub fn is_of_a_word(byte: u8) -> Bool { byte.is_letter() or byte.is_digit() or byte >= 0x80 }

// What would close the brackets, the parentheses and the bold or italics that `text` leaves open.
pub fn missing_closers(text: Str) -> Text {
  var due = List<Char>(), previous = ' '
  for run in text.char_list().chunks_by(c => c) {
    closes = not previous.is_space() and previous is not '(' | '['
    var left = run.size
    while left > 0 and due.last() == run[0] and (closes or run[0] is ')' | ']') {
      _ = due.pop()
      left -= 1
    }

    match run[0] {
      '*' | '_' => due.grow_by(left, run[0])
      '(' => due.grow_by(left, ')')
      '[' => due.grow_by(left, ']')
      else => {}
    }

    previous = run[0]
  }

  due.reversed().map(c => "{c}").join("")
}

// The "(" of "Optional) walk", or the "**" of "Namche** by noon".
pub fn missing_opener(words: Str) -> Text {
  at = words.find_in(ascii_set("*_()")) else return ""
  if words[at] == ')' { return "(" }
  if words[at] == '(' or words.get(at - 1) == ' ' { return "" }
  words[at..words.skip(at, ascii_set("*_"))]
}

// Something has been taken out between `kept` and `rest`. Drops the spaces before it, and any bold,
// italics or parentheses that were around it alone. Returns how much of `rest` has to go too.
pub fn close_gap(edit kept: Text, rest: Str) -> Size {
  var dropped: Size = 0
  while (kept.bytes.last(), rest.get(dropped)) is (some('*'), some('*'))
      | (some('_'), some('_'))
      | (some('('), some(')')) {
    _ = kept.pop()
    dropped += 1
  }

  // Bold that opens here, or a sign that touched it, goes on to the next word with no space.
  bare = kept.trim_end_chars(ascii_set("*_"))
  if bare.bytes.last() is some('(' | '/') or (bare.size < kept.size and bare.ends_with(" ")) {
    return rest.skip(dropped, " ")
  }

  kept.truncate(kept.trim_end().size)
  dropped
}

// Pairs up the "*" and "_" that make bold and italics in a line.

// The positions of a sign that opens, and of the one that closes it. Bold has two such pairs.
pub data Pair { open: Size, close: Size }

// `pairs` is in the order in which they close. `strays` has the signs that have no partner.
pub data Emphasis { pairs: List<Pair> = [], strays: List<Size> = [] }

pub fn find(line: [u8]) -> Emphasis {
  var found = Emphasis {}, open = List<Size>(), end: Size = 0
  for run in line.chunks_by(byte => byte) {
    start = end
    end += run.size
    (before, after) = (line.get(start - 1) else ' ', line.get(end) else ' ')
    if not is_emphasis(before, run, after) { continue }

    var at = start
    if closes(before, run.size, after, size_of_last_run(open)) {
      while at < end and open.last() is some(partner) and line[partner] == run[0] {
        found.pairs.push(Pair { open: partner, close: at })
        _ = open.pop()
        at += 1
      }
    }

    for position in at..end {
      if after.is_space() { found.strays.push(position) } else { open.push(position) }
    }
  }

  found.strays += open
  found
}

// The signs in "5 * 2", "old_town" and "5\*" are only text.
fn is_emphasis(before: u8, run: [u8], after: u8) -> Bool {
  is_alone = run.size == 1 and before.is_space() and after.is_space()
  is_in_word = run[0] == '_' and is_of_a_word(before) and is_of_a_word(after)
  run[0] is '*' | '_' and not is_alone and not is_in_word and before != '\\'
}

// Whether a run of `size` signs closes the last one, which has `open_size`. "***" may be closed in
// two steps, or may close two runs, but the "*" of "**A 5* hotel**" closes nothing.
fn closes(before: u8, size: Int, after: u8, open_size: Int) -> Bool {
  ends_a_word = not before.is_space() and before != '(' and not is_of_a_word(after)
  size == open_size or (ends_a_word and (size > open_size or open_size >= 3))
}

fn size_of_last_run(positions: [Size]) -> Int {
  var start = max(positions.size - 1, 0)
  while start > 0 and positions[start - 1] + 1 == positions[start] { start -= 1 }
  positions.size - start
}

pub fn is_of_a_word(byte: u8) -> Bool { byte.is_letter() or byte.is_digit() or byte >= 0x80 }

// Cuts a day's title out of a part of its heading or its row.
import unicode
import ./markup

// A title and what's on each side of it, such as " – ", "Around Namche" and " (".
pub data Cut { before: Text, words: Text, after: Text }

// Only the usual separators are left outside the words, so that `overview` loses none of a title.
// Returns none if the part has nothing else.
pub fn cut_at_usual_signs(part: Str) -> Cut? { cut(part, part.char_list(), usual_size) }

// Any sign that stands alone may be a separator too, as in "Day 4 → Around Namche", so that an
// added day can repeat it. So may a dash that a word processor has written as "\-".
pub fn cut_at_any_sign(part: Str) -> Cut? {
  cut(part, part.replace("\\-", "--").char_list(), any_size)
}

// `chars` has a character of the same size for each in `part`. `separator_size` says how many of
// those that it's given come before the words.
fn cut(part: Str, take chars: List<Char>, separator_size: fn([Char]) -> Size) -> Cut? {
  start = chars[..separator_size(chars)].sum(c => c.utf8_size())
  chars.reverse()
  end = part.size - chars[..separator_size(chars)].sum(c => c.utf8_size())
  if start >= end { return none }
  Cut { before: part[..start], words: part[start..end], after: part[end..] }
}

fn usual_size(chars: [Char]) -> Size {
  chars.find_where(c => not markup.separates_in_day_line(c)) else chars.size
}

// Another sign only counts if there's no usual separator before it. A backslash is only an escape.
fn any_size(chars: [Char]) -> Size {
  usual = usual_size(chars)
  if usual == chars.size { return usual }

  sign = chars[usual..].split_where(c => c.is_space())[0]
  is_alone =
    sign != ['\\'] and sign.all(c => unicode.is_punctuation_or_symbol(c) and not is_picture(c))
  if not is_alone or not chars[..usual].all(is_filler) { return usual }

  end = usual + sign.size
  end + usual_size(chars[end..])
}

// What may be beside a separator, but isn't enough to be one.
pub fn is_filler(c: Char) -> Bool { c.is_space() or c is '*' | '_' | ')' }

fn is_picture(c: Char) -> Bool {
  unicode.category(c) == :other_symbol and not markup.is_bullet(c)
}

// Whether these words only add to the number, as in "Day 4 of 11" or "Day 4/4".
pub fn Cut.goes_on_from_number(self) -> Bool {
  unicode.trim(@before) is "" | "/" and @words[0] is 'a'..='z' | '0'..='9'
}

// Whether it's unclear where the title starts. "(Thursday): Up (3,440 m)" isn't all in parentheses,
// and the picture in "Day 4 ★ Up ★ 8 Apr" may be a separator or a part of the title.
pub fn Cut.is_unclear(self) -> Bool {
  if @before.has('(') { return @words.find_or_end(')') < @words.find_or_end('(') }
  (@before + @after).is_blank() and @words.char_list().first() is some(c) and is_picture(c)
}

// A change, in the words of the person who asks for it.
import ./draft { Change, DayKind }

// A day's number, or a number of days. The calendar, from the year 0 to 9999, has this many.
pub type Positive = Int where 1 <= it <= 3_652_425

pub type Title = Text where is_title(it), "has to be one line of text, without [, ] or -->"

// Brackets would be read as marks, and "-->" would end the comment that records the request.
fn is_title(text: Str) -> Bool {
  not text.is_blank()
    and not text.contains("-->")
    and not text.chars.any(c => c.is_unsafe_to_print() or c is '\n' | '[' | ']')
}

pub type Action =
  | insert(after: Positive, count: Positive, kind: DayKind, title: Title?)
  | remove(day: Positive, count: Positive)

// The label tells a new request from an earlier one that has the same words.
pub data Request { action: Action, label: Title? = none, may_wait: Bool = false }

pub fn Request.change(self) -> Change {
  // Day 1 is at position 0, so the days that follow Day N begin at position N.
  claim if @action is :insert(after, count, kind, _) {
    result.at == after and result.added == count and result.kind == kind and result.removed == 0
  }

  claim if @action is :remove(day, count) {
    result.at + 1 == day and result.removed == count and result.added == 0
  }

  match @action {
    :insert(after, count, kind, _) => Change { at: after, added: count, kind }
    :remove(day, count) => Change { at: day - 1, removed: count }
  }
}

pub fn Request.title(self) -> Str? {
  :insert(_, _, _, some(title)) = @action else return none
  title
}

// How the itinerary records this request. Saved files have these words, so they mustn't change.
// `may_wait` is left out, since it says how to make the change, and not which one.
pub fn Request.record(self) -> Text {
  var words = match @action {
    :insert(after, count, kind, _) => "insert {count} {kind.name} after day {after}"
    :remove(day, count) => "remove {count} from day {day}"
  }

  if @title() is some(title) { words += ", title [{title}]" }
  if @label is some(label) { words += ", label [{label}]" }
  words
}

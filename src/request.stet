// A change, in the words of the person who asks for it.
import ./draft { Change, DayKind }

// A day's number, or a number of days.
pub type Positive = Size where it >= 1, "has to be 1 or more"

pub type Title = Text where is_title(it), "has to be one line of text, with no square brackets"

fn is_title(text: Str) -> Bool {
  not text.is_blank() and not text.chars.any(c => c.is_unsafe_to_print() or c is '\n' | '[' | ']')
}

pub type Request =
  | insert(after: Positive, count: Positive, kind: DayKind, title: Title?)
  | remove(day: Positive, count: Positive)

pub fn Request.change(self) -> Change {
  match self {
    :insert(after, count, kind, _) => Change { at: after, added: count, kind }
    :remove(day, count) => Change { at: day - 1, removed: count }
  }
}

pub fn Request.title(self) -> Str? {
  :insert(_, _, _, some(title)) = self else return none
  title
}

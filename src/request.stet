// A change, in the words of the person who asks for it.
import unicode
import ./draft { Change, DayKind }
import ./rules { ends_named_stay }
import ./stays
import ./trip { Name, Trip }

// A day's number, or a number of days. The calendar, from the year 0 to 9999, has this many.
pub type Positive = Int where 1 <= it <= 3_652_425

pub type Title = Text where is_title(it), "has to be one line of text, without [, ] or -->"

// Brackets would be read as marks, and "-->" would end the comment that records the request.
fn is_title(text: Str) -> Bool {
  not text.is_blank()
    and not text.contains("-->")
    and not text.chars.any(c => c.is_unsafe_to_print() or c is '\n' | '[' | ']')
}

pub type VillageName = Text where not unicode.trim(it).is_empty(), "can't be blank"

// New days follow a day with this number, or the first stay in the village that this name means.
pub type Where = after(Positive) | in_village(Name)

pub type Action =
  | insert(place: Where, count: Positive, kind: DayKind, title: Title?)
  | remove(day: Positive, count: Positive)

// The label tells a new request from an earlier one that has the same words.
pub data Request { action: Action, label: Title? = none, may_wait: Bool = false }

pub fn Request.change(self, trip: Trip) -> Change {
  // Day 1 is at position 0, so the days that follow Day N begin at position N.
  claim if @action is :insert(:after(day), _, _, _) { succeeds and result.at == day }
  claim if succeeds and @action is :insert(:in_village(name), _, _, _) {
    ends_named_stay(trip, name, result.at)
  }

  claim if succeeds and @action is :insert(_, count, kind, _) {
    result.added == count and result.kind == kind and result.removed == 0
  }

  claim if @action is :remove(day, count) {
    succeeds and result.at + 1 == day and result.removed == count and result.added == 0
  }

  match @action {
    :insert(:after(day), count, kind, _) => Change { at: day, added: count, kind }
    :insert(:in_village(name), count, kind, _) => Change {
      at: stays.find(trip, name).last_day,
      added: count,
      kind,
    }
    :remove(day, count) => Change { at: day - 1, removed: count }
  }
}

pub fn Request.title(self) -> Str? {
  :insert(_, _, _, some(title)) = @action else return none
  title
}

// How the itinerary records this request. Saved files have these words, so they mustn't change.
// `may_wait` is left out, since it says how to make the change, and not which one. A village is
// recorded by name, since the days that are added give its stay another last day.
pub fn Request.record(self) -> Text {
  var words = match @action {
    :insert(:after(day), count, kind, _) => "insert {count} {kind.name} after day {day}"
    :insert(:in_village(name), count, kind, _) =>
      "insert {count} {kind.name} in [{name.key.replace("-->", "--&gt;")}]"
    :remove(day, count) => "remove {count} from day {day}"
  }

  if @title() is some(title) { words += ", title [{title}]" }
  if @label is some(label) { words += ", label [{label}]" }
  words
}

// This request has been carried out if the itinerary has any of these. The name that was given
// outlasts changes to the trip, and the village's own is shared by every name that finds it.
pub fn Request.records(self, trip: Trip) -> List<Text> {
  claim result.first() == @record()
  claim result.size == 1 or @action is :insert(:in_village(_), _, _, _)

  :insert(:in_village(name), count, kind, title) = @action else return [@record()]
  village = (stays.find(trip, name) catch _ { return [@record()] }).village
  if village.key == name.key { return [@record()] }
  [
    @record(),
    Request { ..self, action: :insert(:in_village(village), count, kind, title) }.record(),
  ]
}

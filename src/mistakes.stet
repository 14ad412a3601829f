// What's wrong in a file that the agency wrote. A reader lists all that it can find.

pub data Mistake { line: Int?, message: Text }
pub data Mistakes { list: List<Mistake> = [] }

pub fn Mistakes.add(edit self, line: Int?, message: Str) { @list.push(Mistake { line, message }) }

pub fn Mistakes.fail_if_any(self) {
  if not @list.is_empty() { fail in_order(@list) }
}

// Where both have a mistake in the same line, this one's comes first.
pub fn Mistakes.merged_with(self, others: Mistakes) -> Mistakes { in_order(@list + others.list) }

fn in_order(list: [Mistake]) -> Mistakes {
  Mistakes { list: list.sorted_by(mistake => mistake.line else 0) }
}

// One line for each, as in "trek.md:12: expected Day 4 here".
pub fn Mistakes.describe(self, file_name: Str) -> Text {
  @list
    .map(mistake => match mistake.line {
      some(line) => "{file_name}:{line}: {mistake.message}"
      none => "{file_name}: {mistake.message}"
    })
    .join("\n")
}

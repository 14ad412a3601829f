// The many ways in which people write the same thing, on drawn trips. What's expected is spelled
// out from a template, by none of the code that's tested.
import random
import ./request { Action }
import ./sketches { Page, Sketch, draw, pick, usual_heading }
import ./texts { changed, rest_after }

test "what's below a rule or a title stays last, when days are added or removed above it" (
  seed: u64,
) {
  sketch = draw(seed).before
  for prose in ["", "Sleep well.\n", "\nSleep well.\n", "\n### Meals\nTea\n"] {
    for start in ["---", "\n---", "\n* * *", "___", "\nTerms\n-----", "\nTerms\n===", "## Terms"] {
      closing = "{start.trim()}\nPay first.\n\n<!--"
      text = sketch.text(Page { ending: "Overnight: Jiri\n{prose}{start}\nPay first.\n" })
      for action in [Action.remove(sketch.size, 1), rest_after(sketch.size)] {
        saved = changed(text, action).text
        expect saved.contains(closing)
        expect saved.contains(prose) == (prose == "" or action is :insert(_, _, _, _))
      }
    }
  }
}

// The texts after each of these changes in turn: a day is added above `below`, which follows Day
// `after` of this trip, and then that day and Day `after` are removed, one at a time.
fn Sketch.changed_above(self, heading: Str, after: Int, below: Str) -> List<Text> {
  var text = ""
  for at in 0..@size {
    text += "{Sketch { ..self, at }.spell(heading)}\nOvernight: Jiri\n"
    if at + 1 == after { text += below }
  }

  added = changed(text, rest_after(after)).text
  restored = changed(added, :remove(after + 1, 1)).text
  [added, restored, changed(restored, :remove(after, 1)).text]
}

test "between days, an underlined title is treated as the Markdown heading of its size" (
  seed: u64,
) {
  sketch = draw(seed).before
  var rng = random.new(seed)
  for lead in ["", "# ", "## ", "### "] {
    for (hashes, underline) in [("#", "==="), ("##", "-----")] {
      heading = "{lead}Day <n>: <d> <Month> <y>"
      after = 2 + rng.below(sketch.size - 2)
      above = pick(edit rng, ["\n", "Sleep well.\n\n", "\n---\n\n"])
      title = pick(edit rng, ["Part two: the valley", "**Part 2**", "Down again\r"])
      below = pick(edit rng, ["", "By car.\n", "\nOn [Day 1].\n\n#### Kit\nBoots\n\n---\n"])
      underlined = sketch.changed_above(heading, after, "{above}{title}\n{underline}\n{below}")
      marked = sketch.changed_above(heading, after, "{above}{hashes} {title}\n{below}")
      for at, text in underlined {
        // Only an underlined title needs a blank line above it.
        expect text.replace("{title}\n{underline}", "{hashes} {title}").replace("\n\n#", "\n#")
          == marked[at].replace("\n\n#", "\n#")
      }
    }
  }
}

test "a section between two days outlasts the days above it, however it's spaced" (seed: u64) {
  sketch = draw(seed).before
  for above in ["", "\n", "Sleep well.\n", "\n---\n"] {
    for title in ["Part two\n===", "Part two\n---", "2. The valley, etc.\n==="] {
      section = "{title}\nBy car.\n"
      texts = sketch.changed_above(usual_heading, 2, above + section)
      expect texts.all(text => text.contains(section))
      expect texts[0].contains("{section}## Day 4")
    }
  }
}

test "a rule between days, or a title above a day's details, leaves that day whole" (seed: u64) {
  sketch = draw(seed).before
  for ending in [
    "\nSleep well.\n---\n",
    "\nSleep well.\n===\n\n",
    "Sleep well\n---\n",
    "\n- Sleep well\n---\n\n",
    "- We say\n  Sleep well\n---\nUntil noon\n",
    "\nSleep well\n\n---\nUntil noon\n",
    "\nSleep well\n===\n\nBooking: Pillow\n",
    "\nSleep well\n---\n### If need be\n[spare]\n",
  ] {
    texts = sketch.changed_above(usual_heading, 2, ending)
    expect texts[0].contains("{ending}## Day 3") and not texts[2].contains("Sleep well")
  }
}

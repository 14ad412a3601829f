test "a sign that stands alone is only a separator for an added day" {
  (part, by_usual_signs, by_any_sign) = each(
    (" – Up to Jiri (", "Up to Jiri", "Up to Jiri"),
    (" → Up → ", "→ Up →", "Up"),
    (" \\- Up", "\\- Up", "Up"),
    (": → Up", "→ Up", "→ Up"),
    (" ✈ Fly", "✈ Fly", "✈ Fly"),
  )
  expect cut_at_usual_signs(part)?.words == by_usual_signs
  expect cut_at_any_sign(part)?.words == by_any_sign
}

expect cut_at_usual_signs(" – ") is none
expect cut_at_any_sign(" → ") is none

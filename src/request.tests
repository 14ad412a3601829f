// A saved itinerary has these words. If they changed, its requests would be carried out again.
test "a record's words never change, and tell one request from another" {
  (request, words) = each(
    (Request { action: :insert(:after(4), 1, :rest, none) }, "insert 1 rest after day 4"),
    (
      Request { action: :insert(:after(4), 1, :rest, none), may_wait: true },
      "insert 1 rest after day 4",
    ),
    (Request { action: :insert(:after(1000), 2, :spare, none) }, "insert 2 spare after day 1000"),
    (
      Request { action: :insert(:after(4), 1, :acclimatisation, "Hill walk"), label: "2nd" },
      "insert 1 acclimatisation after day 4, title [Hill walk], label [2nd]",
    ),
    (
      Request {
        action: :insert(
          :in_village(stays.read_name("**Namche**  Bazaar (3,440 m)")),
          2,
          :spare,
          "Tea",
        ),
      },
      "insert 2 spare in [namche bazaar], title [Tea]",
    ),
    (
      Request { action: :insert(:in_village(stays.read_name("A --> B")), 1, :rest, none) },
      "insert 1 rest in [a --&gt; b]",
    ),
    (Request { action: :remove(9, 3), label: "2nd" }, "remove 3 from day 9, label [2nd]"),
  )
  expect request.record() == words
}

test "a title that would break its heading or its record is rejected" {
  expect not is_title(each("", " ", "a\nb", "a\rb", "a], label [b", "a --> b"))
}

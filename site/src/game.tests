import test_tabs { css, open_tab }

with test_tabs

test "the lowest and the highest seed each bring their own Monday, every time" {
  (seed, first_ticket) = each(
    ("0", "No. 1 Ham Slices 5 Cut 1–2 mm 88 s"),
    ("4294967295", "No. 1 Cheese Cut 4 mm Slices 3–4 86 s"),
  )

  tab = open_tab("/?seed={seed}")
  tickets = tab.texts(css(".ticket"))
  expect tickets[0] == first_ticket
  tab.reload()
  expect tab.texts(css(".ticket")) == tickets
}

test "anything else in place of a seed brings a random day" {
  seed = each("4294967296", "-1", "abc")
  tab = open_tab("/?seed={seed}")
  tickets = tab.texts(css(".ticket"))
  tab.reload()
  expect tickets.size == 3 and tab.count(css(".ticket")) == 3
  expect tab.texts(css(".ticket")) != tickets
}

import test_tabs { css, open_tab, wait }
import ./helpers/page_steps {
  Tally, cut, light, open_shop, open_with_weighed, set_dial_mm, sign, wait_for_closing,
}

with test_tabs

test "the slicer cuts the run that's keyed in, with the dial and the case locked meanwhile" {
  tab = open_shop()
  expect tab.is_disabled("Cut 3")
  tab.click("Clamp the ham")
  tab.click("Cut 3")
  wait(2s)
  expect tab.texts(css(".activity")) == ["Slicing, 2 to go"]
  expect tab.is_disabled("Dial") and tab.is_disabled("Clamp the bacon")
  wait(2s)
  expect tab.texts(css(".activity")) == ["Ham is ready"]
  expect tab.texts(css(".shelf small"))
    == ["On the slicer", "Wipe and clamp · 5 s", "Wipe and clamp · 5 s"]
}

test "tickets show their tolerances and their patience, in number order" {
  tab = open_shop()
  expect tab.texts(css(".remark")) == ["175 g of bacon?", "100 g of ham?", "Bacon, 2 mm exactly."]

  // They came with 78, 84 and 88 seconds.
  wait(4500ms)
  expect tab.texts(css(".ticket")) == [
    "No. 1 Bacon Weight 151–199 g Cut 1.5–3 mm 74 s",
    "No. 2 Ham Weight 86–114 g Cut 2–3.5 mm 80 s",
    "No. 3 Bacon Cut 2 mm Slices 5–6 84 s",
  ]
}

test "someone who's left waiting grows weary but not cross, and walks out" {
  tab = open_shop()
  wait(77s)
  expect tab.attribute(css("#customer-1 svg"), "aria-label") == "Looking weary"
  expect not tab.is_visible("Walked out")
  wait(2s)
  expect tab.is_visible("Walked out")
  wait(2s)
  expect tab.count(css("#customer-1")) == 0 and sign(tab).walkouts == "1"
}

test "a break, or leaving the tab, holds the slicer and the line where they were" {
  tab = open_shop()
  tab.click("Clamp the ham")
  tab.click("Cut 3")
  wait(2200ms)
  if each(true, false) {
    tab.click("Pause")
  } else {
    tab.hide()
    tab.show()
  }

  wait(10m)
  tab.press("0")
  tab.click("Back to work")
  expect tab.is_visible("Slicing, 2 to go") and tab.texts(css(".patience"))[0] == "76 s"
  wait(2s)
  expect tab.texts(css(".contents")) == ["3 × 2 mm ham 66 g"]
}

test "a day that's given up in the middle of a wrap leaves nothing behind" {
  tab = open_with_weighed("bacon", 8)
  for button in ["Wrap for No. 1", "Pause", "Give up the day", "Open the shop"] {
    tab.click(button)
  }

  wait(4s)
  expect sign(tab) == Tally { in_line: "3", walkouts: "0", scraps: "0 g", takings: "$0.00" }
  expect tab.texts(css("output")) == ["0 g"]
}

test "during a wipe, the case counts what's left of it, even for the food that was just cut" {
  tab = open_shop()
  cut(tab, "ham", 1)
  tab.click("Clamp the bacon")
  wait(2500ms)
  expect tab.is_visible("Wiping the blade…")
  expect tab.texts(css(".shelf small"))
    == ["Wipe and clamp · 3 s", "On the slicer", "Wipe and clamp · 3 s"]
}

test "random clicking never breaks the page" {
  set_time_limit(120s)
  tab = open_shop()
  cut(tab, "bacon", 6)
  tab.run_random_steps(60)
}

test "the piece that's drawn gets shorter by what's cut, and its old face is on the slice" {
  tab = open_shop()
  tab.click("Clamp the bacon")
  (sections, face) = (css(".clamped .body path"), css(".clamped .pattern"))
  (length, pattern) = (tab.count(sections), tab.attribute(face, "d"))
  set_dial_mm(tab, 5.0)
  tab.click("Cut 1")
  wait(2500ms)
  expect tab.count(sections) == length - 5 and tab.attribute(face, "d") != pattern
  expect tab.attribute(css(".tray .slice > :last-child .pattern"), "d") == pattern
}

test "the wall shows the prices, and the number that's lit" {
  tab = open_shop()
  light(tab, 3)
  expect tab.texts(css(".price text")) == ["Ham", "$2.80", "Bacon", "$3.20", "Cheese", "$3.00"]
  expect tab.texts(css(".digits")) == ["03"]
}

test "the slicer says which tickets its dial suits" {
  tab = open_shop()
  tab.click("Clamp the bacon")
  for (millimeters, suited) in [(2.0, "Nos. 1, 3"), (3.0, "No. 1"), (3.5, "nobody")] {
    set_dial_mm(tab, millimeters)
    expect tab.texts(css(".forecast"))[0].ends_with("suits {suited}")
  }
}

test "a ticket's bar shows the share of its patience that's left" {
  set_time_limit(120s)
  tab = open_shop()

  // That leaves 73.8 of 78 seconds.
  wait(4300ms)
  expect (tab.attribute(css("#customer-1 .bar i"), "style") else "").contains("width: 94%")
}

test "trying a day again brings new customers, unless the address has a seed" {
  set_time_limit(120s)
  (address, is_the_same) = each(("/", false), ("/?seed=6", true))
  tab = open_tab(address)
  tickets = tab.texts(css(".ticket"))
  for button in ["Sound", "Open the shop"] { tab.click(button) }
  wait_for_closing(tab)
  tab.click("Try Monday again")
  expect (tab.texts(css(".ticket")) == tickets) == is_the_same
}

import test_tabs { css, wait }
import ./playing { open_shop }

with test_tabs

test "the slicer cuts the run that's keyed in, with the dial and the case locked meanwhile" {
  tab = open_shop()
  expect tab.is_disabled("Cut 3")
  tab.click("Clamp the ham")
  tab.click("Cut 3")
  wait(2s)
  expect tab.texts(css(".activity")) == ["Slicing, 2 to go"]
  expect tab.is_disabled("Dial") and tab.is_disabled("Clamp the bacon")
  wait(2s)
  expect tab.texts(css(".activity")) == ["Ham is ready"]
  expect tab.texts(css(".shelf small"))
    == ["On the slicer", "Wipe and clamp · 5 s", "Wipe and clamp · 5 s"]
}

test "tickets show their tolerances and their patience, in number order" {
  tab = open_shop()
  expect tab.texts(css(".remark")) == ["175 g of bacon?", "100 g of ham?", "Bacon, 2 mm exactly."]

  // They came with 78, 84 and 88 seconds.
  wait(4500ms)
  expect tab.texts(css(".ticket")) == [
    "No. 1 Bacon Weight 151–199 g Cut 1.5–3 mm 74 s",
    "No. 2 Ham Weight 86–114 g Cut 2–3.5 mm 80 s",
    "No. 3 Bacon Cut 2 mm Slices 5–6 84 s",
  ]
}

test "someone who's left waiting grows cross, and walks out" {
  tab = open_shop()
  wait(77s)
  expect tab.attribute(css("#customer-1 svg"), "aria-label") == "Looking cross"
  expect not tab.is_visible("Walked out")
  wait(2s)
  expect tab.is_visible("Walked out")
  wait(2s)
  expect tab.count(css("#customer-1")) == 0 and tab.texts(css(".sign dd"))[2] == "1"
}

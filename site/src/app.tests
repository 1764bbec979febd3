import test_tabs { css, open_tab, wait }

with test_tabs

test "the slicer cuts the run that's keyed in, with the dial and the case locked meanwhile" {
  tab = open_tab("/?seed=1")
  expect tab.is_disabled("Cut 3")
  tab.click("Clamp the ham")
  tab.click("Cut 3")
  wait(2s)
  expect tab.texts(css(".activity")) == ["Slicing, 2 to go"]
  expect tab.is_disabled("Dial") and tab.is_disabled("Clamp the bacon")
  wait(2s)
  expect tab.texts(css(".activity")) == ["Ham is ready"]
  expect tab.texts(css(".shelf small"))
    == ["On the slicer", "Wipe and clamp · 5 s", "Wipe and clamp · 5 s"]
}

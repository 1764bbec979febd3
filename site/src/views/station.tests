import test_tabs { BrowserTab, becomes_true, css, wait }
import ../helpers/page_steps { light, open_day, open_shop, open_with_weighed, set_dial_mm }

with test_tabs

fn forecast_at_mm(tab: BrowserTab, millimeters: F64) -> Text {
  set_dial_mm(tab, millimeters)
  tab.texts(css(".forecast"))[0]
}

// No. 1 wants four slices of ham, 74–86 g, and No. 3 wants 115–135 g of ham at 2–3.5 mm.
test "the slicer suits only the tickets whose weight its slices can reach" {
  tab = open_day(:saturday, seed: 141)
  tab.click("Clamp the ham")
  expect forecast_at_mm(tab, 1.0) == "Next slice 10 g · suits nobody"
  expect forecast_at_mm(tab, 2.0) == "Next slice 20 g · suits Nos. 1, 3"
  expect forecast_at_mm(tab, 2.5) == "Next slice 26 g · suits No. 3"
  expect forecast_at_mm(tab, 3.0) == "Next slice 31 g · suits No. 3"
  expect forecast_at_mm(tab, 3.5) == "Next slice 37 g · suits nobody"
  set_dial_mm(tab, 6.0)
  tab.click("Cut 2")
  wait(3s)
  expect forecast_at_mm(tab, 6.0) == "Next slice 91 g · suits nobody"
}

// No. 1 wants four slices of ham, 71–89 g, and No. 3 wants 88–112 g of ham at 2–3.5 mm.
test "the slicer counts what's on the scale, whichever ticket is lit" {
  tab = open_with_weighed("ham", 3, day: :tuesday, seed: 4)
  expect tab.texts(css("output")) == ["61 g"]
  for number in 1..=3 {
    light(tab, number)
    expect forecast_at_mm(tab, 1.0) == "Next slice 11 g · suits No. 1"
    expect forecast_at_mm(tab, 2.5) == "Next slice 28 g · suits Nos. 1, 3"
    expect forecast_at_mm(tab, 3.0) == "Next slice 34 g · suits No. 3"
    expect forecast_at_mm(tab, 3.5) == "Next slice 40 g · suits No. 3"
  }

  tab.click("Scrap what's on the scale")
  expect forecast_at_mm(tab, 1.0) == "Next slice 11 g · suits nobody"
  expect forecast_at_mm(tab, 2.5) == "Next slice 28 g · suits No. 3"
  expect forecast_at_mm(tab, 3.5) == "Next slice 40 g · suits nobody"
}

test "the slicer doesn't count a parcel that's being wrapped" {
  tab = open_with_weighed("ham", 3, day: :tuesday, seed: 4)
  tab.click(css(".wrap"))
  expect forecast_at_mm(tab, 1.0) == "Next slice 11 g · suits nobody"
  expect forecast_at_mm(tab, 2.5) == "Next slice 28 g · suits No. 3"
  expect tab.is_visible("Wrapping…") and tab.texts(css("output")) == ["61 g"]
}

fn wait_for_slices(tab: BrowserTab, count: Int) {
  expect becomes_true(3s, () => tab.texts(css(".contents b")) == ["{count} × 2 mm bacon"])
}

test "Stop ends a run, and another number replaces what's left of one" {
  tab = open_shop()
  tab.click("Clamp the bacon")
  tab.click("Cut 12")
  wait_for_slices(tab, 2)
  tab.click("Stop")
  wait(3s)
  expect tab.texts(css(".contents")) == ["2 × 2 mm bacon 39 g"]
  expect tab.is_visible("Bacon is ready") and tab.texts(css(".bacon .weight")) == ["569 g"]

  tab.click("Cut 12")
  wait_for_slices(tab, 3)
  tab.click("Cut 2")
  wait(5s)
  expect tab.texts(css(".contents")) == ["5 × 2 mm bacon 97 g"]
  expect tab.is_visible("Bacon is ready") and tab.texts(css(".bacon .weight")) == ["511 g"]
}

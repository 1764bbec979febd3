import test_tabs { BrowserTab, css, wait }
import ./playing { cut, open_shop }

with test_tabs

fn says(tab: BrowserTab, text: Str) -> Bool { tab.has_text(css(".advice"), text) }

test "the advice leads a newcomer through their first order" {
  tab = open_shop()
  expect says(tab, "No. 1 wants bacon.")
  tab.click("Clamp the bacon")
  tab.type("Dial", "9")
  expect says(tab, "Set the dial to 1.5–3 mm for No. 1.")
  tab.type("Dial", "4")
  expect says(tab, "about 19 g will bring the scale to 151–199 g?")
  tab.click("Cut 11")
  wait(11s)
  expect says(tab, "Weigh slices from tray 1")
  tab.click("Weigh all of tray 1")
  expect says(tab, "Too heavy for No. 1.")
  tab.click("Put 1 back")
  expect says(tab, "Wrap it.")
}

test "the advice says why the slicer has stopped" {
  tab = open_shop()
  cut(tab, "ham", 1)
  for thickness in ["5", "6", "12"] {
    tab.type("Dial", thickness)
    tab.click("Cut 1")
    wait(1s)
  }

  expect says(tab, "Every tray is taken.")
  tab.click("Scrap tray 2")
  for _ in 0..2 {
    tab.click("Cut 12")
    wait(10s)
  }

  expect says(tab, "The ham is down to its heel.") and not tab.is_disabled("Clamp the ham")
}

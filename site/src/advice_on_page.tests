// What the line of advice says on the page, word for word.
import test_tabs { BrowserTab, css, wait }
import ./helpers/page_steps {
  advice_on, cut, cut_and_weigh, light, open_day, open_shop, open_with_weighed, set_dial_mm,
}

with test_tabs

test "the advice leads a newcomer through their first ticket" {
  tab = open_shop()
  expect advice_on(tab) == "No. 1 wants bacon. Click it in the case to clamp it."
  tab.click("Clamp the bacon")
  set_dial_mm(tab, 4.5)
  expect advice_on(tab) == "Set the dial to 1.5–3 mm for No. 1."
  set_dial_mm(tab, 2.0)
  expect advice_on(tab)
    == "How many slices of about 19 g will bring the scale to 151–199 g? Press that number."
  tab.click("Cut 11")
  wait(11s)
  expect advice_on(tab) == "Weigh slices from tray 1 until they fit No. 1's ticket."
  tab.click("Weigh all of tray 1")
  expect advice_on(tab) == "Too heavy for No. 1. Put some back, or click another ticket."
  tab.click("Put 1 back")
  expect advice_on(tab) == "That fits No. 1's ticket. Wrap it."
}

test "the advice says why the slicer has stopped" {
  tab = open_shop()
  cut(tab, "ham", 1)
  for millimeters in [2.5, 3.0, 6.0] {
    set_dial_mm(tab, millimeters)
    tab.click("Cut 1")
    wait(1s)
  }

  expect advice_on(tab) == "Every tray is taken. Weigh or scrap one, and the slicer will go on."
  tab.click("Scrap tray 2")
  for _ in 0..2 {
    tab.click("Cut 12")
    wait(10s)
  }

  expect advice_on(tab) == "The ham is down to its heel. There's a fresh piece in the case."
  expect not tab.is_disabled("Clamp the ham")
}

test "the advice points out a slice that's too thick, while the parcel is still light" {
  tab = open_shop()
  set_dial_mm(tab, 5.0)
  cut_and_weigh(tab, "bacon", 1)
  set_dial_mm(tab, 2.0)
  expect advice_on(tab) == "Too thick for No. 1. Put some back, or click another ticket."
}

// On this Tuesday, No. 1 wants four slices of ham that weigh 71–89 g.
test "the advice doesn't ask for more slices than the ticket allows" {
  tab = open_day(:tuesday, seed: 4)
  tab.click("Clamp the ham")
  expect advice_on(tab)
    == "How many slices of about 19 g will bring the scale to 71–89 g? Press that number."
  set_dial_mm(tab, 1.0)
  expect advice_on(tab)
    == "Slices of about 9 g won't fit No. 1's ticket. Turn the dial, or mix two thicknesses."
}

test "the advice doesn't ask for the slice that it has just had put back" {
  tab = open_day(:tuesday, seed: 4)
  cut(tab, "ham", 6)
  for _ in 0..4 { tab.click("Weigh 1 from tray 1") }
  expect advice_on(tab) == "Too heavy for No. 1. Put some back, or click another ticket."
  tab.click("Put 1 back")
  expect advice_on(tab)
    == "More slices of about 24 g won't fit No. 1's ticket. Turn the dial, or swap a slice."
  set_dial_mm(tab, 1.0)
  tab.click("Cut 1")
  wait(1s)
  expect advice_on(tab) == "Weigh slices from tray 2 until they fit No. 1's ticket."
  tab.click("Weigh 1 from tray 2")
  expect advice_on(tab) == "That fits No. 1's ticket. Wrap it."
}

test "the advice doesn't say to wrap until a wipe and a clamp are over" {
  tab = open_with_weighed("bacon", 8)
  tab.click("Clamp the ham")
  for (activity, time) in [("Wiping the blade…", 4500ms), ("Clamping the ham…", 1s)] {
    expect tab.is_visible(activity) and tab.is_disabled(css(".wrap"))
    expect advice_on(tab) == "That fits No. 1's ticket. Wait until your hands are free."
    wait(time)
  }

  expect advice_on(tab) == "That fits No. 1's ticket. Wrap it."
  expect tab.is_enabled(css(".wrap"))
}

// This leaves the bacon narrower, and the dial at 1.5 mm.
fn open_with_bacon_scrapped(count: Int) -> BrowserTab {
  tab = open_shop()
  cut(tab, "bacon", count)
  tab.click("Scrap tray 1")
  set_dial_mm(tab, 1.5)
  tab
}

test "the advice says to press 12 when an item takes more than one run" {
  tab = open_with_bacon_scrapped(12)
  expect advice_on(tab)
    == "Slices are about 12 g. Press 12, and more will be needed to bring the scale to 151–199 g."
  tab.click("Cut 12")
  wait(10s)
  tab.click("Weigh all of tray 1")
  expect tab.texts(css("output")) == ["129 g"]
  expect advice_on(tab)
    == "How many slices of about 10 g will bring the scale to 151–199 g? Press that number."
}

test "the advice still asks how many when twelve slices would do" {
  expect advice_on(open_with_bacon_scrapped(11))
    == "How many slices of about 13 g will bring the scale to 151–199 g? Press that number."
}

fn take_every_tray(tab: BrowserTab) {
  for millimeters in [2.5, 3.0, 3.5] {
    set_dial_mm(tab, millimeters)
    tab.click("Cut 1")
    wait(1s)
  }
}

test "the advice doesn't say to put back a slice that has no tray to go to" {
  tab = open_shop()
  cut(tab, "ham", 1)
  tab.click("Weigh 1 from tray 1")
  take_every_tray(tab)
  expect tab.texts(css("output")) == ["20 g"] and tab.is_disabled("Put 1 back")
  expect advice_on(tab) == "Wrong food for No. 1. Free a tray or scrap what's on the scale."
  expect tab.is_enabled("Scrap what's on the scale")
  tab.click("Scrap tray 1")
  expect tab.is_enabled("Put 1 back")
  expect advice_on(tab) == "Wrong food for No. 1. Put some back, or click another ticket."
}

test "a stalled slicer doesn't hide a parcel that fits, or say to weigh during its wrap" {
  tab = open_with_weighed("bacon", 8)
  expect tab.texts(css("output")) == ["152 g"]
  take_every_tray(tab)
  set_dial_mm(tab, 4.0)
  tab.click("Cut 1")
  expect tab.is_visible("No tray is free")
  expect advice_on(tab) == "That fits No. 1's ticket. Wrap it."
  tab.click(css(".wrap"))
  expect tab.is_disabled("Weigh 1 from tray 1") and tab.is_enabled("Scrap tray 1")
  expect advice_on(tab) == "Every tray is taken. Scrap one, and the slicer will go on."
  wait(3s)
  expect advice_on(tab) == "Every tray is taken. Weigh or scrap one, and the slicer will go on."
}

test "a finished piece doesn't hide a parcel that fits" {
  tab = open_with_weighed("bacon", 8)
  expect tab.texts(css("output")) == ["152 g"]
  set_dial_mm(tab, 6.0)
  tab.click("Cut 12")
  wait(10s)
  expect tab.is_visible("Nothing is clamped")
  expect advice_on(tab) == "That fits No. 1's ticket. Wrap it."
  tab.click(css(".wrap"))
  expect advice_on(tab) == "The bacon is down to its heel. Wait until your hands are free."
  wait(3s)
  expect advice_on(tab) == "The bacon is down to its heel. There's a fresh piece in the case."
}

// No. 1 wants four slices of ham that weigh 71–89 g, and these are too thin to get there.
test "the advice says to swap a slice only when there's a tray for it" {
  (count, with_no_tray, with_a_tray) = each(
    (
      4,
      "Too light for No. 1. Free a tray or scrap what's on the scale.",
      "Too light. Swap a slice for a thicker one.",
    ),
    (
      3,
      "More slices of about 12 g won't fit No. 1's ticket. Turn the dial, or free a tray.",
      "More slices of about 12 g won't fit No. 1's ticket. Turn the dial, or swap a slice.",
    ),
  )

  tab = open_day(:tuesday, seed: 4)
  set_dial_mm(tab, 1.0)
  cut_and_weigh(tab, "ham", count)
  take_every_tray(tab)
  set_dial_mm(tab, 1.0)
  expect advice_on(tab) == with_no_tray and tab.is_disabled("Put 1 back")
  tab.click("Scrap tray 1")
  expect advice_on(tab) == with_a_tray and tab.is_enabled("Put 1 back")
}

test "the advice leads through an item by count, and a wrap stays with its customer" {
  tab = open_shop()
  light(tab, 3)
  tab.click("Clamp the bacon")
  expect advice_on(tab) == "Press the number of slices that No. 3 still needs."
  tab.click("Cut 5")
  while tab.count(css(".contents")) == 0 {
    expect advice_on(tab) == "The slicer stops by itself. Look along the line for more of the same."
    wait(100ms)
  }

  wait(4s)
  tab.click("Weigh all of tray 1")
  expect tab.texts(css("output")) == ["97 g"]
  tab.click(css(".wrap"))
  light(tab, 1)
  expect advice_on(tab) == "The slicer can cut for the next ticket while you wrap."
  expect tab.is_visible("For Quinn, No. 3") and tab.texts(css(".digits")) == ["03"]
  wait(3s)
  expect tab.count(css("#customer-3 .paid")) == 1 and tab.texts(css(".digits")) == ["01"]
}

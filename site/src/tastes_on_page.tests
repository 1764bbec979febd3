// What the page shows of a taste. rules/tastes_by_tick.tests has the cases that need an exact tick.
import test_tabs { BrowserTab, css, wait }
import ./helpers/page_steps {
  cut, light, open_shop, open_with_weighed, sign, wait_for_closing, wipe_and_cut, wrap,
}

with test_tabs

const just_after_20s = 20150ms

fn patiences(tab: BrowserTab) -> List<Text> { tab.texts(css(".patience")) }

fn expect_no_taste(tab: BrowserTab) {
  before = tab.screen()
  tab.press("t")
  expect tab.is_disabled("Taste") and tab.screen() == before
}

test "the lit customer gets one taste, which shows on their ticket and on the receipt" {
  set_time_limit(120s)
  tab = open_with_weighed("bacon", 9, at: just_after_20s)
  expect tab.texts(css("output")) == ["170 g"] and patiences(tab)[..3] == ["58 s", "64 s", "68 s"]
  light(tab, 2)
  tab.click("Taste")
  expect tab.texts(css("output")) == ["152 g"] and patiences(tab)[..3] == ["58 s", "74 s", "68 s"]
  expect tab.texts(css("#customer-2 .tasted")) == ["Tasted"] and tab.count(css(".tasted")) == 1
  expect tab.texts(css(".remark")) == ["Mm, good bacon!"]
  expect sign(tab).scraps == "18 g" and sign(tab).takings == "−$0.29"
  expect tab.count(css(".grudge")) == 0
  expect_no_taste(tab)

  light(tab, 1)
  expect not tab.is_disabled("Taste")

  // The wrap then ends with 39 seconds left.
  wait(16500ms)
  wrap(tab)
  wait_for_closing(tab)
  expect tab.texts(css(".receipt dl div")) == [
    "Sales, 152 g $4.86",
    "Tips $0.97",
    "Scraps, 18 g −$0.29",
    "Tastes 18 g",
    "Takings $5.54",
    "Served 1",
    "Walkouts 10",
    "Passed over 0",
  ]
  expect tab.texts(css("tbody tr"))[1] == "Bacon 1 152 g 18 g 438 g 608 g"
}

test "a ticket can say both Passed over and Tasted, and an empty scale has no taste to give" {
  tab = open_with_weighed("bacon", 5, at: just_after_20s)
  light(tab, 3)
  tab.click("Cut 1")
  wrap(tab)
  tab.click("Weigh all of tray 1")
  wait(7s)
  tab.click("Taste")
  expect tab.texts(css(".ticket"))[..2] == [
    "No. 1 Bacon Weight 151–199 g Cut 1.5–3 mm 50 s Passed over Tasted",
    "No. 2 Ham Weight 86–114 g Cut 2–3.5 mm 46 s Passed over",
  ]
  expect tab.texts(css("#customer-1 .remark")) == ["Tasty, but I was first."]
  light(tab, 2)
  expect_no_taste(tab)
}

test "the key and the button both work during a wipe" {
  tab = open_with_weighed("ham", 2, at: just_after_20s)
  tab.click("Clamp the bacon")
  wait(1s)
  light(tab, 3)
  if each(true, false) { tab.press("t") } else { tab.click("Taste") }
  expect patiences(tab)[2] == "77 s" and tab.texts(css("output")) == ["20 g"]
  expect sign(tab).scraps == "23 g" and tab.is_visible("Wiping the blade…")
}

test "a taster names the food that was on top, and then falls quiet" {
  tab = open_shop()
  cut(tab, "bacon", 1)
  wipe_and_cut(tab, "cheese", 1)
  for key in ["a", "s", "n", "t"] { tab.press(key) }
  expect tab.texts(css("#customer-2 .remark")) == ["Mm, good cheese!"]
  wait(3500ms)
  expect tab.count(css(".remark")) == 0 and tab.texts(css("output")) == ["19 g"]
}

test "there's no taste during a wrap, even for another ticket" {
  tab = open_with_weighed("bacon", 9, at: just_after_20s)
  tab.click("Wrap for No. 1")
  expect_no_taste(tab)
  light(tab, 2)
  expect_no_taste(tab)
}

test "there's no taste when nobody is waiting" {
  tab = open_shop()

  // This serves all three before No. 4 comes, with a slice of ham to spare.
  for (keys, time) in [
    ("b 8", 8s),
    ("a f 5", 4500ms),
    ("a h 5 n", 5500ms),
    ("f", 4s),
    ("a z f", 3s),
  ] {
    for key in keys.words() { tab.press(key) }
    wait(time)
  }

  tab.press("a")
  expect sign(tab).in_line == "0" and tab.texts(css("output")) == ["26 g"]
  expect_no_taste(tab)
}

test "Pause explains a taste and lists its key, which does nothing until the break is over" {
  tab = open_with_weighed("ham", 1, at: just_after_20s)
  wait(57s)
  tab.click("Pause")
  expect tab.has_text(css(".pause p"), "once each, for 10 more seconds of patience.")
  expect tab.texts(css(".shortcuts div")).has("Give a taste T")
  tab.press("t")
  tab.click("Back to work")
  expect patiences(tab)[0] == "1 s" and tab.texts(css("output")) == ["20 g"]
  tab.press("t")
  expect patiences(tab)[0] == "11 s" and tab.texts(css("output")) == ["0 g"]
}

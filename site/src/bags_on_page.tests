// What the page shows of a two-item ticket. These tests play this Tuesday:
//
//   No. 1  cheese  4 slices   2–3 mm    73 s of patience
//   No. 2  ham     88–112 g   1.5–3 mm  93 s, and bacon  6 slices  1.5–2.5 mm
//   No. 3  ham     132–168 g  1.5–3 mm  75 s
//
// At 2 mm, the ham's first four slices weigh 94 g, and the bacon's first six weigh 114 g.
import test_tabs { BrowserTab, becomes_true, css, open_tab }
import ./helpers/page_steps {
  Tally, advice_on, cut_and_weigh, light, open_day, open_with_weighed, sign, wait_for_closing,
  wipe_and_cut, wrap,
}

with test_tabs

test "the first parcel shows on the ticket, and only the second passes anyone over or pays" {
  tab = open_day(:tuesday, seed: 29494)
  expect tab.texts(css("#customer-2 .remark")) == ["Ham and bacon?"]
  light(tab, 2)
  cut_and_weigh(tab, "ham", 4)
  expect tab.has_text(css(".forecast"), "suits Nos. 2, 3")
  expect tab.texts(css(".wrap small")) == ["Goes in their bag"] and tab.count(css(".rude")) == 0
  wrap(tab)
  expect tab.texts(css("#customer-2 .item"))
    == ["Ham 94 g Weight 88–112 g Cut 1.5–3 mm", "Bacon Slices 6 Cut 1.5–2.5 mm"]
  expect tab.count(css(".little-parcel")) == 1 and tab.texts(css("output")) == ["0 g"]
  expect sign(tab) == Tally { in_line: "3", walkouts: "0", scraps: "0 g", takings: "$0.00" }
  expect tab.count(css(".grudge")) == 0
  expect tab.texts(css(".forecast")) == ["Next slice 28 g · suits No. 3"]
  expect tab.texts(css(".checks li")) == ["Bacon", "Slices 6", "Cut 1.5–2.5 mm"]
  expect advice_on(tab) == "No. 2 wants bacon. Click it in the case to clamp it."

  wipe_and_cut(tab, "bacon", 6)
  tab.click("Weigh all of tray 1")
  expect tab.texts(css(".wrap.rude small")) == ["Passes over 1 person"]
  wrap(tab)

  // That's $2.63 and $3.65, and a tip of 40% of both for the 72.4 of 93 seconds that were left.
  expect tab.texts(css(".stamp")) == ["+$8.23"] and sign(tab).takings == "$8.23"
  expect tab.count(css("#customer-1 .grudge")) == 1 and tab.count(css(".grudge")) == 1

  // The buyer's ticket still shows the bag as they leave.
  expect tab.texts(css(".leaving .bagged")) == ["94 g"]
}

test "the checklist and the green band follow the scale, or else the clamp" {
  tab = open_with_weighed("ham", 4, day: :tuesday, seed: 29494)
  light(tab, 2)
  tab.click("Clamp the bacon")
  expect tab.texts(css(".met")) == ["Ham", "Weight 88–112 g 94 g", "Cut 1.5–3 mm 2 mm"]
  expect tab.count(css(".wanted")) == 1
  tab.click("Scrap what's on the scale")
  expect tab.texts(css(".checks li"))[0] == "Bacon" and tab.count(css(".wanted")) == 0
  expect tab.texts(css(".forecast")) == ["Next slice 19 g · suits No. 2"]
  tab.click("Clamp the cheese")
  expect tab.texts(css(".checks li"))[0] == "Ham"
}

fn expect_refusal(tab: BrowserTab, complaint: Str) {
  tab.click("Weigh all of tray 1")
  expect tab.texts(css(".wrap.doomed small")) == ["Will refuse: {complaint.lower_ascii()}"]
  wrap(tab)
  expect tab.texts(css("#customer-2 .remark")) == ["{complaint}!"]
}

test "Wrap warns of each refusal, and the bag outlasts them" {
  tab = open_with_weighed("ham", 4, day: :tuesday, seed: 29494)
  light(tab, 2)
  wipe_and_cut(tab, "bacon", 6)
  expect_refusal(tab, "Mixed foods")
  expect tab.count(css(".bagged")) == 0 and sign(tab).scraps == "208 g"

  // The ham is stouter by now, so three slices after the next are enough.
  wipe_and_cut(tab, "ham", 4)
  for _ in 0..3 { tab.click("Weigh 1 from tray 1") }
  wrap(tab)
  expect_refusal(tab, "Already bagged")
  wipe_and_cut(tab, "cheese", 1)
  expect_refusal(tab, "Wrong food")
  wipe_and_cut(tab, "bacon", 3)
  expect_refusal(tab, "Too few slices")
  expect tab.texts(css(".bagged")) == ["88 g"] and tab.count(css(".grudge")) == 0
}

test "a bag becomes scraps as its owner walks out, and the receipt says it was left behind" {
  set_time_limit(120s)
  tab = open_with_weighed("ham", 4, day: :tuesday, seed: 29494)
  light(tab, 2)
  wrap(tab)
  tab.set_frame_rate(2)
  expect becomes_true(90s, () => tab.count(css("#customer-2 .stamp")) == 1)
  expect sign(tab).scraps == "94 g" and sign(tab).takings == "−$1.32"
  expect tab.count(css(".bagged")) == 0
  wait_for_closing(tab)
  expect tab.texts(css(".receipt dl div")) == [
    "Sales, 0 g $0.00",
    "Tips $0.00",
    "Scraps, 94 g −$1.32",
    "Left behind 94 g",
    "Takings −$1.32",
    "Served 0",
    "Walkouts 13",
    "Passed over 0",
  ]
  expect tab.texts(css("tbody tr"))[0] == "Ham 1 0 g 94 g 1,215 g 1,309 g"
}

test "Wrap doesn't warn of a bag that will be left behind" {
  set_time_limit(120s)
  tab = open_with_weighed("ham", 4, day: :tuesday, seed: 29494)
  light(tab, 2)
  tab.set_frame_rate(2)
  expect becomes_true(90s, () => tab.texts(css("#customer-2 .patience")) == ["1 s"])
  expect tab.texts(css(".wrap small")) == ["Goes in their bag"]
  wrap(tab)
  expect tab.texts(css("#customer-2 .stamp")) == ["Walked out"] and sign(tab).scraps == "94 g"
}

test "Tuesday's opening screen explains bags" {
  tab = open_tab("/")
  expect not tab.has_text(css(".opening"), "bag")
  tab.click("Tuesday")
  expect tab.has_text(css(".opening"), "The first waits in their bag")
}

import test_tabs { css, wait }
import ../helpers/page_steps {
  Tally, cut, light, open_shop, open_with_weighed, set_dial_mm, sign, wrap,
}

with test_tabs

test "a parcel within its tolerances is paid for by weight, with a tip" {
  tab = open_shop()
  cut(tab, "bacon", 8)
  expect tab.texts(css(".contents")) == ["8 × 2 mm bacon 152 g"]
  expect tab.texts(css(".shelf .weight")) == ["1,197 g", "456 g", "757 g"]
  expect tab.texts(css(".forecast")) == ["Next slice 18 g · suits Nos. 1, 3"]
  tab.click("Weigh all of tray 1")
  expect tab.texts(css(".met")) == ["Bacon", "Weight 151–199 g 152 g", "Cut 1.5–3 mm 2 mm"]
  wrap(tab)

  // That's $4.86, and a tip of 40% of it for the 67.6 of 78 seconds that were left.
  expect tab.texts(css(".stamp")) == ["+$6.54"]
  expect sign(tab) == Tally { in_line: "2", walkouts: "0", scraps: "0 g", takings: "$6.54" }
  expect not tab.is_visible("Passed over") and tab.is_visible("Wrap for No. 2")
}

test "a light parcel is flagged, refused and scrapped" {
  tab = open_with_weighed("bacon", 8)
  tab.click("Put 1 back")
  expect tab.texts(css(".unmet")) == ["Weight 151–199 g 134 g"]
  expect tab.is_visible("Will refuse: too light")
  wrap(tab)
  expect tab.texts(css(".remark")) == ["Too light!"]
  expect sign(tab) == Tally { in_line: "3", walkouts: "0", scraps: "134 g", takings: "−$2.14" }
}

test "serving No. 2 first offends No. 1 and not No. 3" {
  tab = open_with_weighed("ham", 4)
  expect tab.is_visible("Will refuse: wrong food")
  light(tab, 2)
  expect tab.is_visible("Passes over 1 person")
  wrap(tab)
  expect tab.texts(css("#customer-1 .remark")) == ["I was before No. 2!"]
  expect tab.texts(css(".grudge")) == ["Passed over"] and tab.count(css("#customer-1 .grudge")) == 1
  expect tab.attribute(css("#customer-1 svg"), "aria-label") == "Looking cross"
  expect tab.texts(css(".patience")) == ["63 s", "81 s"]
}

test "a parcel goes to whoever it was wrapped for, while the slicer runs on" {
  tab = open_with_weighed("bacon", 8)
  tab.click(css(".wrap"))
  light(tab, 3)
  tab.click("Cut 2")
  wait(2s)
  expect tab.texts(css(".contents")) == ["2 × 2 mm bacon 36 g"]
  expect tab.is_disabled(css(".wrap")) and tab.is_disabled("Weigh 1 from tray 1")
  expect tab.is_disabled("Clamp the ham") and tab.is_disabled("Put 1 back")
  wait(1s)
  expect tab.count(css("#customer-1 .paid")) == 1 and tab.is_visible("Wrap for No. 3")
}

test "the scale draws its slices, its needle and the wanted weight" {
  set_time_limit(120s)
  tab = open_shop()
  cut(tab, "ham", 3)
  for _ in 0..2 { tab.click("Weigh 1 from tray 1") }
  light(tab, 2)
  expect tab.texts(css("output")) == ["46 g"]
  expect tab.count(css(".scale .slice")) == 2 and tab.count(css(".tray .slice")) == 1

  // A gram is 0.4° on from −50°, so the band runs from −15.6° to −4.4°.
  expect (tab.attribute(css(".needle"), "style") else "").contains("-31.6deg")
  expect tab.attribute(css(".wanted"), "d") == "M-33.6 -120.4A125 125 0 0 1 -9.6 -124.6"
}

test "slices become scraps when they're thrown away or dry out" {
  tab = open_shop()
  cut(tab, "ham", 2)
  tab.click("Weigh 1 from tray 1")
  tab.click("Scrap what's on the scale")
  expect sign(tab).scraps == "23 g" and tab.is_visible("Dry in 24 s")
  wait(24s)
  expect sign(tab).scraps == "43 g" and sign(tab).takings == "−$0.60"
  expect tab.is_visible("Tray 1")
}

test "a parcel of mixed thicknesses shows their range, and fails by its thickest slice" {
  tab = open_shop()
  cut(tab, "bacon", 1)
  set_dial_mm(tab, 3.5)
  tab.click("Cut 1")
  wait(1s)
  for tray in [2, 1] { tab.click("Weigh all of tray {tray}") }
  expect tab.texts(css(".unmet")).last() == "Cut 1.5–3 mm 2–3.5 mm"
}

test "a slice that's put back too late has no time left, and dries out" {
  tab = open_shop()
  cut(tab, "ham", 1)
  tab.click("Weigh 1 from tray 1")
  wait(30s)
  tab.click("Put 1 back")
  expect tab.texts(css(".tray small")) == ["Dry in 0 s"] and sign(tab).scraps == "0 g"
  wait(200ms)
  expect sign(tab).scraps == "20 g"
}

test "Wrap warns of a refusal first, and then of passing people over, even during a wipe" {
  tab = open_with_weighed("bacon", 5)
  tab.click("Clamp the ham")
  expect tab.is_visible("Wiping the blade…")
  expect tab.texts(css(".wrap small")) == ["Will refuse: too light"]
  light(tab, 2)
  expect tab.texts(css(".wrap small")) == ["Will refuse: wrong food"]
  expect tab.texts(css(".checks li"))[0] == "Ham has bacon"
  light(tab, 3)
  expect tab.texts(css(".wrap small")) == ["Passes over 2 people"]
}

test "with nothing else to warn of, Wrap says that your hands are busy until they aren't" {
  tab = open_with_weighed("bacon", 8)
  tab.click("Clamp the ham")
  expect tab.is_visible("Wiping the blade…")
  expect tab.texts(css(".wrap small")) == ["Your hands are busy"]
  wait(5100ms)
  expect tab.is_visible("Ham is ready") and tab.texts(css(".wrap")) == ["Wrap for No. 1"]
}

// Steps that the page tests share. Most of them play this Monday:
//
//   No. 1  bacon  151–199 g   1.5–3 mm  78 s of patience
//   No. 2  ham    86–114 g    2–3.5 mm  84 s
//   No. 3  bacon  5–6 slices  2 mm      88 s
//
// The bacon weighs 608 g, and its 2 mm slices weigh 19, 20, 20, 19, 19, 19, 18, 18, 18, 18, 17, 17…
// The ham weighs 1,197 g, and its 2 mm slices weigh 20, 23, 23, 26, 26…
import test_tabs { BrowserTab, css, open_tab, wait }
import ../rules/day { Day }

pub fn open_shop() -> BrowserTab { open_day(:monday, seed: 6) }

pub fn open_day(day: Day, seed: Int) -> BrowserTab {
  tab = open_tab("/?seed={seed}")
  tab.set_frame_rate(10)

  // Sound would move a test to Chromium, which is far slower at playing a whole day.
  tab.click("Sound")
  if day != :monday { tab.click(day.label) }
  tab.click("Open the shop")
  tab
}

// Opens the shop, and puts one run of 2 mm slices on the scale. With `at`, it then waits until the
// shop has been open that long.
pub fn open_with_weighed(
  food: Str,
  count: Int,
  day: Day = :monday,
  seed: Int = 6,
  at: Duration? = none,
) -> BrowserTab {
  tab = open_day(day, seed)
  opened = Clock.now()
  cut_and_weigh(tab, food, count)
  if at is some(time) { wait_until_open_for(time, opened) }
  tab
}

pub fn light(tab: BrowserTab, number: Int) { tab.click(css("#customer-{number} .ticket")) }

// The slider itself counts half millimeters.
pub fn set_dial_mm(tab: BrowserTab, millimeters: F64) {
  tab.type("Dial", (2.0 * millimeters).to_fixed(0))
}

// Keys in a run, and waits long enough for the slicer to clamp and cut it, though not to wipe.
pub fn cut(tab: BrowserTab, food: Str, count: Int) {
  tab.click("Clamp the {food}")
  tab.click("Cut {count}")
  wait(1600ms + 800ms * count)
}

pub fn wipe_and_cut(tab: BrowserTab, food: Str, count: Int) {
  cut(tab, food, count)
  wait(4s)
}

// The slices have to fall on the first tray.
pub fn cut_and_weigh(tab: BrowserTab, food: Str, count: Int) {
  cut(tab, food, count)
  tab.click("Weigh all of tray 1")
}

pub fn wrap(tab: BrowserTab) {
  tab.click(css(".wrap"))
  wait(3s)
}

pub fn advice_on(tab: BrowserTab) -> Text { tab.texts(css(".advice"))[0] }

// The figures on the sign, apart from its clock.
pub data Tally { in_line: Text, walkouts: Text, scraps: Text, takings: Text }

pub fn sign(tab: BrowserTab) -> Tally {
  [_, in_line, walkouts, scraps, takings] =
    tab.texts(css(".sign dd")) else panic("the sign has changed")
  Tally { in_line, walkouts, scraps, takings }
}

pub fn wait_for_closing(tab: BrowserTab) {
  tab.set_frame_rate(2)
  wait(5m)
}

pub fn wait_until_open_for(time: Duration, opened: Moment) { wait(opened + time - Clock.now()) }

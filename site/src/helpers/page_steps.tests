// Steps that the page tests share. Most of them play this Monday:
//
//   No. 1  bacon  151–199 g   1.5–3 mm  78 s of patience
//   No. 2  ham    86–114 g    2–3.5 mm  84 s
//   No. 3  bacon  5–6 slices  2 mm      88 s
//
// The bacon weighs 608 g, and its 2 mm slices weigh 19, 20, 20, 19, 19, 19, 18, 18, 18, 18, 17, 17…
// The ham weighs 1,197 g, and its 2 mm slices weigh 20, 23, 23, 26, 26…
import test_tabs { BrowserTab, css, open_tab, wait }
import ../rules/day { Day }

pub fn open_shop() -> BrowserTab { open_day(:monday, seed: 6) }

pub fn open_day(day: Day, seed: Int) -> BrowserTab {
  tab = open_tab("/?seed={seed}")
  tab.set_frame_rate(10)

  // Sound would move a test to Chromium, which is far slower at playing a whole day.
  tab.click("Sound")
  if day != :monday { tab.click(day.label) }
  tab.click("Open the shop")
  tab
}

// Keys in a run, and waits long enough for the slicer to clamp and cut it, though not to wipe.
pub fn cut(tab: BrowserTab, food: Str, count: Int) {
  tab.click("Clamp the {food}")
  tab.click("Cut {count}")
  wait(1600ms + 800ms * count)
}

pub fn wipe_and_cut(tab: BrowserTab, food: Str, count: Int) {
  cut(tab, food, count)
  wait(4s)
}

pub fn wrap(tab: BrowserTab) {
  tab.click(css(".wrap"))
  wait(3s)
}

// The sign's figures for the line, walkouts, scraps and takings.
pub fn sign(tab: BrowserTab) -> List<Text> { tab.texts(css(".sign dd"))[1..] }

pub fn wait_for_closing(tab: BrowserTab) {
  tab.set_frame_rate(2)
  wait(5m)
}

pub fn wait_until_open_for(time: Duration, opened: Moment) { wait(opened + time - Clock.now()) }

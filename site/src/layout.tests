// These need a real browser's layout.
import test_tabs { css, open_tab, wait }
import ./playing { open_day, open_shop }

with test_tabs

test "the counter fits across a phone, a tablet and a laptop" {
  set_time_limit(120s)
  tab = open_tab("/?seed=6")
  tab.click("Saturday")
  for button in ["Open the shop", "Pause"] {
    for width in [360, 768, 920, 1280] {
      tab.resize(width, 720)
      expect not tab.overflows_horizontally(css("html"))
    }

    tab.click(button)
  }
}

test "a click on either side of a dial's mark sets that mark" {
  set_time_limit(120s)
  tab = open_shop()
  mark_width = tab.bounding_box("Dial").width / 11.0
  for index, mark in tab.texts(css(".marks span")) {
    for within in [0.15, 0.85] {
      tab.point_at("Dial", (F64(index) + within) * mark_width, 10)
      tab.pointer_down()
      tab.pointer_up()
      expect tab.texts(css(".marks .set")) == [mark]
    }
  }
}

test "a long line scrolls sideways, and never hides the prices" {
  set_time_limit(120s)
  tab = open_day(:saturday, seed: 6)
  tab.resize(1366, 768)
  tab.set_frame_rate(2)
  wait(40s)
  line = css(".counter ol")
  expect tab.count(css(".ticket")) > 7 and tab.overflows_horizontally(line)
  expect not tab.bounding_box(line).overlaps(tab.bounding_box(css(".slate")))
  seventh = tab.bounding_box(css("#customer-7 .ticket"))
  expect seventh.x + seventh.width <= tab.bounding_box(line).width
}

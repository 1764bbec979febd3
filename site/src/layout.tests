// These need a real browser's layout.
import test_tabs { css, open_tab }
import ./playing { open_shop }

with test_tabs

test "the counter fits across a phone, a tablet and a laptop" {
  set_time_limit(120s)
  tab = open_tab("/?seed=6")
  tab.click("Saturday")
  for button in ["Open the shop", "Pause"] {
    for width in [360, 768, 920, 1280] {
      tab.resize(width, 720)
      expect not tab.overflows_horizontally(css("html"))
    }

    tab.click(button)
  }
}

test "a click on either side of a dial's mark sets that mark" {
  set_time_limit(120s)
  tab = open_shop()
  mark_width = tab.bounding_box("Dial").width / 11.0
  for index, mark in tab.texts(css(".marks span")) {
    for within in [0.15, 0.85] {
      tab.point_at("Dial", (F64(index) + within) * mark_width, 10)
      tab.pointer_down()
      tab.pointer_up()
      expect tab.texts(css(".marks .set")) == [mark]
    }
  }
}

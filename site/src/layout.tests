// These need a real browser's layout.
import test_tabs { BrowserTab, css, open_tab, wait }
import ./helpers/page_steps {
  cut, open_day, open_shop, set_dial_mm, wait_for_closing, wipe_and_cut, wrap,
}

with test_tabs

test "the counter fits across a phone, a tablet and a laptop" {
  set_time_limit(120s)
  tab = open_tab("/?seed=6")
  tab.click("Saturday")
  for button in ["Open the shop", "Pause"] {
    for width in [360, 768, 920, 1280] {
      tab.resize(width, 720)
      expect not tab.overflows_horizontally(css("html"))
    }

    tab.click(button)
  }
}

test "a click on either side of a dial's mark sets that mark" {
  set_time_limit(120s)
  tab = open_shop()
  mark_width = tab.bounding_box("Dial").width / 11.0
  for index, mark in tab.texts(css(".marks span")) {
    for within in [0.15, 0.85] {
      tab.point_at("Dial", (F64(index) + within) * mark_width, 10)
      tab.pointer_down()
      tab.pointer_up()
      expect tab.texts(css(".marks .set")) == [mark]
    }
  }
}

test "a long line scrolls sideways, and never hides the prices" {
  set_time_limit(120s)
  tab = open_day(:saturday, seed: 6)
  tab.resize(1366, 768)
  tab.set_frame_rate(2)
  wait(40s)
  line = css(".counter ol")
  expect tab.count(css(".ticket")) > 7 and tab.overflows_horizontally(line)
  expect not tab.bounding_box(line).overlaps(tab.bounding_box(css(".slate")))
  seventh = tab.bounding_box(css("#customer-7 .ticket"))
  expect seventh.x + seventh.width <= tab.bounding_box(line).width
}

// Checks a laptop and a phone.
fn expect_on_screen(tab: BrowserTab, target: Str) {
  for (width, height) in [(1366, 768), (390, 800)] {
    tab.resize(width, height)
    boxes = tab.bounding_boxes(target)
    top = tab.bounding_box(css(".sign")).y
    expect top == 0.0 and not boxes.is_empty()
    expect boxes.filter(box => box.y < 0.0 or box.y + box.height > F64(height)) == []
  }
}

test "every opening screen shows whole, without scrolling down" {
  set_time_limit(120s)
  tab = open_tab("/?seed=6")
  tab.resize(390, 800)
  for day in tab.texts(css(".days b")) {
    tab.click(day)
    expect_on_screen(tab, css(".opening, button"))
  }
}

test "every control shows without scrolling down, at a full bench, on a break and at closing" {
  set_time_limit(120s)
  tab = open_day(:saturday, seed: 6)
  tab.resize(390, 800)
  tab.set_frame_rate(2)
  set_dial_mm(tab, 2.5)
  for food in ["ham", "bacon", "cheese"] { wipe_and_cut(tab, food, 12) }
  tab.click("Weigh 1 from tray 2")
  tab.click("Cut 12")
  expect_on_screen(tab, css(".bench, button, input"))
  tab.click("Pause")
  expect_on_screen(tab, css(".pause button"))
  tab.click("Back to work")
  wait_for_closing(tab)
  expect_on_screen(tab, css(".summary button"))
}

test "a two-item ticket has room for all its lines" {
  set_time_limit(120s)
  tab = open_day(:tuesday, seed: 29494)
  wipe_and_cut(tab, "bacon", 6)
  for key in ["a", "n", "f"] { tab.press(key) }
  wait(3s)
  expect tab.texts(css(".bagged")) == ["114 g"]
  for (width, height) in [(1366, 768), (390, 800)] {
    tab.resize(width, height)
    ticket = tab.bounding_box(css("#customer-2 .ticket"))
    line = tab.bounding_box(css(".counter ol"))
    expect ticket.y + ticket.height <= line.y + line.height
    expect not tab.overflows_horizontally(css("#customer-2 .ticket"))
    expect tab.bounding_boxes(css("#customer-2 .tolerance")).count(row => row.height >= 15.0) == 4
  }
}

// On this Wednesday, No. 1 gets three 4 mm slices of cheese in their bag, and tastes a fourth.
fn open_with_bag_and_taste() -> BrowserTab {
  tab = open_day(:wednesday, seed: 6)
  tab.resize(390, 800)
  tab.set_frame_rate(4)
  set_dial_mm(tab, 4.0)
  cut(tab, "cheese", 3)
  for key in ["a", "1"] { tab.press(key) }
  wrap(tab)
  tab.press("a")
  tab.click("Taste")
  tab
}

test "a ticket has room for two items, a bag, Passed over and Tasted" {
  set_time_limit(120s)
  tab = open_with_bag_and_taste()

  // The keys still work, though the button that was clicked last is now disabled.
  for _ in 0..4 { tab.press("left") }
  wipe_and_cut(tab, "bacon", 5)
  for key in ["a", "n", "n"] { tab.press(key) }
  wrap(tab)
  labels = css("#customer-1 :is(.remark, .number, .heading, .tasted)")
  expect tab.texts(labels) == ["I was before No. 3!", "No. 1", "Cheese 118 g", "Ham", "Tasted"]
  expect_on_screen(tab, css(".bench, button, input, .grudge, .tasted"))
  for (width, height) in [(1366, 768), (390, 800)] {
    tab.resize(width, height)
    tasted = tab.bounding_box(css(".tasted"))
    expect tab.bounding_boxes(labels).filter(box => box.overlaps(tasted)) == [tasted]
    expect not tasted.overlaps(tab.bounding_box(css("#customer-1 .grudge")))
    expect not tab.bounding_box("Taste").overlaps(tab.bounding_box(css("output")))
  }
}

test "the buttons show under a receipt that lists every kind of scrap" {
  set_time_limit(120s)
  tab = open_with_bag_and_taste()
  tab.set_frame_rate(2)
  set_dial_mm(tab, 6.0)
  for _ in 0..2 {
    tab.click("Cut 12")
    wait(10s)
  }

  tab.press("q")
  wrap(tab)
  tab.press("q")
  tab.click("Scrap what's on the scale")
  tab.press("q")
  wait_for_closing(tab)
  expect tab.count(css(".receipt .part")) == 7
  expect_on_screen(tab, css(".summary button"))
}

test "a sale doesn't scroll the line back to the ticket that's lit next" {
  set_time_limit(120s)
  tab = open_day(:saturday, seed: 6)
  tab.resize(390, 800)
  tab.press("shift+n")
  cut(tab, "ham", 6)
  tab.press("a")
  wrap(tab)
  expect tab.count(css("#customer-5 .paid")) == 1
  expect tab.attribute(css("#customer-1 .ticket"), "aria-pressed") == "true"
  expect tab.bounding_box(css("#customer-1 .ticket")).x < 0.0
}

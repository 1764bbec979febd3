import test_tabs { css, wait }
import ./helpers/page_steps { open_shop }

with test_tabs

test "a customer can be served out of turn by keys alone" {
  tab = open_shop()
  for key in ["b", "6", "shift+n"] { tab.press(key) }
  wait(7s)
  for key in ["a", "z", "z", "q", "f"] { tab.press(key) }
  wait(3s)
  expect tab.count(css("#customer-3 .paid")) == 1 and tab.count(css(".grudge")) == 2
  expect tab.texts(css(".contents")) == ["1 × 2 mm bacon 19 g"]
}

test "an arrow turns the dial one mark, even when it has the focus, and stops at the end" {
  tab = open_shop()
  tab.press_in("Dial", "right")
  expect tab.texts(css(".marks .set")) == ["2.5"]
  for _ in 0..5 { tab.press("left") }
  expect tab.texts(css(".marks .set")) == ["1"]
}

import test_tabs { css, wait }
import ../playing { cut, open_shop, sign, wait_for_closing, wrap }

with test_tabs

test "closing time shows the sales, the scraps, the walkouts and every gram" {
  set_time_limit(120s)
  tab = open_shop()
  cut(tab, "ham", 5)
  tab.click("Weigh all of tray 1")
  tab.click("Put 1 back")
  tab.click(css("#customer-2 .ticket"))
  wrap(tab)
  wait_for_closing(tab)

  // 92 g at $2.80, a 40% tip for 76 of 84 seconds, and a 26 g slice that dried out at $1.40.
  expect tab.texts(css(".receipt dl div")) == [
    "Sales, 92 g $2.58",
    "Tips $0.93",
    "Scraps, 26 g −$0.36",
    "Dried out 26 g",
    "Takings $3.15",
    "Served 1",
    "Walkouts 10",
    "Passed over 1",
  ]
  expect tab.attribute(css(".stars"), "aria-label") == "0 of 3 stars"
  expect tab.is_visible("The next star is at $20.00.")
  expect tab.texts(css("li > span"))[..3] == ["Walked out", "$3.51", "Walked out"]
  expect tab.texts(css("li:first-child small")) == ["Passed by No. 2"]
  expect tab.texts(css("tbody tr")) == [
    "Ham 1 92 g 26 g 1,079 g 1,197 g",
    "Bacon 1 0 g 0 g 608 g 608 g",
    "Cheese 1 0 g 0 g 757 g 757 g",
  ]
}

test "the next day starts afresh, and its clock waits until the shop is opened" {
  set_time_limit(120s)
  tab = open_shop()
  cut(tab, "ham", 1)
  tab.click(css("#customer-2 .ticket"))
  wait_for_closing(tab)
  tab.click("On to Tuesday")
  wait(2m)
  tab.click("Open the shop")
  expect tab.texts(css(".clock")) == ["Tuesday till 3:00 pm 9:00 am"]
  expect sign(tab) == ["3", "0", "0 g", "$0.00"] and tab.is_visible("Wrap for No. 1")
}

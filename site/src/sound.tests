import test_tabs { css, open_tab }
import ./helpers/page_steps { cut_and_weigh, open_shop, wrap }

test "the sound stays off after a reload" with test_tabs {
  tab = open_tab("/")
  expect tab.attribute("Sound", "aria-pressed") == "true"
  tab.click("Sound")
  tab.reload()
  expect tab.attribute("Sound", "aria-pressed") == "false"
}

test "a customer can be served with the sound on" with test_tabs {
  set_time_limit(120s)
  tab = open_shop()
  tab.click("Sound")
  cut_and_weigh(tab, "bacon", 8)
  wrap(tab)
  expect tab.count(css(".paid")) == 1
}

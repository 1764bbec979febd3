import test_tabs { css, open_tab }
import ./helpers/page_steps { open_with_weighed, wait_for_closing, wrap }

with test_tabs

test "a day's best takings outlast a worse try and a reload" {
  set_time_limit(120s)
  tab = open_with_weighed("bacon", 8)
  wrap(tab)
  wait_for_closing(tab)
  for button in ["Try Monday again", "Open the shop"] { tab.click(button) }
  wait_for_closing(tab)
  expect tab.texts(css(".total")) == ["Takings $0.00"]
  tab.reload()
  expect tab.texts(css(".days small"))[..2] == ["Best $6.54", "13 customers"]
}

test "each day shows the stars that its best takings earned" {
  tab = open_tab("/")
  tab.store(:local, "records", `{"takings":{"monday":4000,"tuesday":4000}}`)
  expect tab.count(css("[aria-label=Monday] .earned")) == 3
  expect tab.count(css("[aria-label=Tuesday] .earned")) == 2
  expect tab.count(css(".earned")) == 5
}

test "with no color at all, each day shows a solid star for each goal that it reached" {
  tab = open_tab("/")
  for day in Day.all {
    // Each goal and a cent less, and a day that lost money.
    (half, most, all) = (day.goal / 2, day.goal * 3 / 4, day.goal)
    for (cents, stars) in [
      (-1, "☆☆☆"),
      (half - 1, "☆☆☆"),
      (half, "★☆☆"),
      (most - 1, "★☆☆"),
      (most, "★★☆"),
      (all - 1, "★★☆"),
      (all, "★★★"),
    ] {
      tab.store(:local, "records", "\{\"takings\":\{\"{day.name}\":{cents}}}")
      expect tab.texts(css(".stars")).map(text => text.replace(" ", ""))
        == Day.all.map(shown => if shown == day { "{stars}" } else { "☆☆☆" })
    }
  }
}

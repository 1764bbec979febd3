import test_tabs { BrowserTab, becomes_true, css, wait }
import ../helpers/cut_planner { cuts_for }
import ../helpers/page_steps {
  Tally, advice_on, cut, cut_and_weigh, light, open_day, open_shop, open_with_weighed, set_dial_mm,
  sign, wait_for_closing, wait_until_open_for, wipe_and_cut, wrap,
}
import ../helpers/samples { seed_of }
import ../rules/day { Day }
import ../rules/stock { Stock }

with test_tabs

test "closing time shows the sales, the scraps, the walkouts and every gram" {
  set_time_limit(120s)
  tab = open_with_weighed("ham", 5)
  tab.click("Put 1 back")
  light(tab, 2)
  wrap(tab)
  wait_for_closing(tab)

  // 92 g at $2.80, a 40% tip for 76 of 84 seconds, and a 26 g slice that dried out at $1.40.
  expect tab.texts(css(".receipt dl div")) == [
    "Sales, 92 g $2.58",
    "Tips $0.93",
    "Scraps, 26 g −$0.36",
    "Dried out 26 g",
    "Takings $3.15",
    "Served 1",
    "Walkouts 10",
    "Passed over 1",
  ]
  expect tab.attribute(css(".stars"), "aria-label") == "0 of 3 stars"
  expect tab.is_visible("The next star is at $20.00.")
  expect tab.texts(css("li > span"))[..3] == ["Walked out", "$3.51", "Walked out"]
  expect tab.texts(css("li:first-child small")) == ["Passed by No. 2"]
  expect tab.texts(css("tbody tr")) == [
    "Ham 1 92 g 26 g 1,079 g 1,197 g",
    "Bacon 1 0 g 0 g 608 g 608 g",
    "Cheese 1 0 g 0 g 757 g 757 g",
  ]
}

test "the next day starts afresh, and its clock waits until the shop is opened" {
  set_time_limit(120s)
  tab = open_shop()
  cut(tab, "ham", 1)
  light(tab, 2)
  wait_for_closing(tab)
  tab.click("On to Tuesday")
  wait(2m)
  tab.click("Open the shop")
  expect tab.texts(css(".clock")) == ["Tuesday till 3:00 pm 9:00 am"]
  expect sign(tab) == Tally { in_line: "3", walkouts: "0", scraps: "0 g", takings: "$0.00" }
  expect tab.is_visible("Wrap for No. 1")
}

// Serves everyone in turn by the keys, with no slice to spare, and returns what was cut for them.
fn serve_everyone(tab: BrowserTab, day: Day, week: Int, after_sale: fn(Int)) -> Int {
  seed = seed_of(day, week)
  var stock = Stock(seed), grams = 0
  for index, arrival in day.arrivals(seed) {
    item = arrival.person.ticket.items[0]
    food = item.food
    expect becomes_true(1m, () => tab.is_visible("Wrap for No. {index + 1}"))
    var later = copy stock
    later.replace_piece(food, 0)
    cuts = cuts_for(item, stock.open_piece(food), later.open_piece(food))
    for thickness in cuts else panic("an item can't be filled") {
      set_dial_mm(tab, F64(thickness) / 2.0)
      for key in [food.name.first_bytes(1), "1"] { tab.press(key) }
      expect becomes_true(7s, () => tab.count(css(".contents")) == 1)
      tab.press("a")
      grams += stock.open_piece(food).next_slice_grams(thickness)
      stock.cut(food, thickness, 0)
      stock.weigh_all(0)
      if stock.open_piece(food).is_down_to_heel() { stock.replace_piece(food, 0) }
    }

    tab.press("f")
    expect becomes_true(3s, () => tab.count(css("#customer-{index + 1} .paid")) == 1)
    after_sale(index + 1)
  }

  grams
}

test "through a perfect day, an empty counter promises more customers only if they're coming" {
  set_time_limit(120s)
  tab = open_day(:monday, seed: 2)
  var lulls = List<Int>()
  grams = serve_everyone(tab, :monday, 2, served => {
    wait(2100ms)
    for text in tab.texts(css(".lull")) {
      expect text == "Nobody is waiting.{if served < 11 { " It won't last." } else { "" }}"
      lulls.push(served)
    }
  })

  expect lulls.size > 1 and lulls.last() == 11
  wait_for_closing(tab)
  expect tab.texts(css(".receipt dt"))[0] == "Sales, {grams.with_commas()} g"
  expect tab.texts(css(".receipt dl:last-child dd")) == ["11", "0", "0"]
  expect tab.attribute(css(".stars"), "aria-label") == "3 of 3 stars"
}

test "someone who's passed over twice walks out 16 seconds early, and counts as one" {
  set_time_limit(120s)
  tab = open_shop()
  opened = Clock.now()
  cut_and_weigh(tab, "ham", 4)
  light(tab, 2)
  expect tab.texts(css("output")) == ["92 g"]
  wrap(tab)
  expect tab.attribute(css("#customer-1 svg"), "aria-label") == "Looking cross"
  wipe_and_cut(tab, "bacon", 5)
  tab.click("Weigh all of tray 1")
  light(tab, 3)
  expect tab.texts(css("output")) == ["97 g"]
  wrap(tab)

  wait_until_open_for(61900ms, opened)
  expect tab.attribute(css("#customer-1 svg"), "aria-label") == "Looking cross"
  expect tab.texts(css("#customer-1 .stamp")) == []
  wait_until_open_for(62s, opened)
  expect tab.texts(css("#customer-1 .stamp")) == ["Walked out"]

  wait_for_closing(tab)
  rows = tab.texts(css(".receipt dl div"))
  expect rows[0] == "Sales, 189 g $5.68"
  expect rows[4..] == ["Served 2", "Walkouts 9", "Passed over 1"]
  expect tab.texts(css("li:first-child > :is(b, span, small)"))
    == ["1. Robin", "Walked out", "Passed by Nos. 2, 3"]
}

test "a whole piece can end as scraps, and the next one has a row of its own" {
  set_time_limit(120s)
  tab = open_shop()
  set_dial_mm(tab, 6.0)
  cut_and_weigh(tab, "bacon", 12)
  expect tab.texts(css("output")) == ["517 g"]
  tab.click("Cut 12")
  wait(10s)
  expect tab.texts(css(".contents")) == ["3 × 6 mm bacon 76 g"]
  expect tab.texts(css(".bacon .weight")) == ["637 g"]

  wait_for_closing(tab)
  expect tab.texts(css(".receipt dl div"))[2] == "Scraps, 608 g −$9.73"
  expect tab.texts(css(".receipt .part"))
    == ["Heels 15 g", "Dried out 76 g", "Left at closing 517 g"]
  expect tab.texts(css("tbody tr")).filter(row => row.starts_with("Bacon"))
    == ["Bacon 1 0 g 608 g 0 g 608 g", "Bacon 2 0 g 0 g 637 g 637 g"]
}

test "Saturday's door shuts at three, and no day follows it" {
  set_time_limit(120s)
  tab = open_day(:saturday, seed: 6)
  opened = Clock.now()
  tab.set_frame_rate(2)
  wait(178s)
  tab.set_frame_rate(10)
  wait_until_open_for(179s, opened)
  expect tab.texts(css(".clock")) == ["Saturday till 3:00 pm 2:55 pm"]
  wait_until_open_for(180s, opened)
  expect tab.texts(css(".clock")) == ["Door shut 3:00 pm"]
  expect sign(tab).in_line == "6" and sign(tab).walkouts == "19"

  tab.set_frame_rate(2)
  expect becomes_true(2m, () => sign(tab).in_line == "0")
  expect advice_on(tab) == "That's everyone." and tab.texts(css(".digits")) == ["--"]
  wait_for_closing(tab)
  expect tab.texts(css(".receipt dl div")).has("Walkouts 25")
  expect tab.texts(css(".summary button")) == ["Try Saturday again"]
}

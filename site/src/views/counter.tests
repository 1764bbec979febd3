import test_tabs { css, wait }
import ../helpers/page_steps {
  cut_and_weigh, light, open_day, open_shop, open_with_weighed, set_dial_mm, wipe_and_cut, wrap,
}
import ../helpers/samples { all_items, seed_of }
import ../rules/day { Day }
import ../rules/item { Item, Measure, Tolerance }

// Reads a line such as "Cut 1.5–3 mm" as a player would, with none of the code that wrote it.
fn read_tolerance(line: Str) -> Tolerance? {
  (measure, figures, steps_per_unit) = match line.words().list() {
    ["Weight", figures, "g"] => (Measure.weight, figures, 1.0)
    ["Slices", figures] => (Measure.count, figures, 1.0)
    ["Cut", figures, "mm"] => (Measure.thickness, figures, 2.0)
    else => return none
  }

  (low, high) = figures.cut_text("–")
  Tolerance {
    measure,
    low: try whole_steps(low, steps_per_unit),
    high: try whole_steps(high else low, steps_per_unit),
  }
}

fn whole_steps(figure: Str, steps_per_unit: F64) -> Int? {
  steps = (try figure.to_float()) * steps_per_unit
  if steps == steps.floor() { steps.to_int() } else { none }
}

test "every tolerance of the week reads back as the one that decides the sale" {
  for item in all_items() {
    for limit in item.tolerances {
      expect read_tolerance("{words.measure(limit.measure)} {words.tolerance(limit)}") == limit
    }
  }
}

test "all week, each ticket prints all of its own customer's items" with test_tabs {
  set_time_limit(120s)
  day = Day.all[each(0..6)]
  tab = open_day(day, seed: 4)
  tab.set_frame_rate(2)
  var now = 0
  wait(1s)
  for index, arrival in day.arrivals(seed_of(day, 4)) {
    wait(100ms * (arrival.at - now))
    now = arrival.at
    ticket = "#customer-{index + 1} .ticket"
    items = arrival.person.ticket.items
    expect tab.texts(css("{ticket} .number")) == ["No. {index + 1}"]
    expect tab.texts(css("{ticket} .heading")).map(text => text.lower_ascii())
      == items.map(item => "{item.food.name}")
    for item in items {
      expect tab.texts(css("{ticket} .{item.food.name} .tolerance"))
          .map(line => read_tolerance(line))
        == item.tolerances.map(limit => some(limit))
    }
  }
}

// This ham's slices weigh 19, 21, 21, 22, 23, 24 and 24 g, and the last to be cut is weighed first.
test "a ticket that asks for a count and a weight is held to both" with test_tabs {
  (cut_count, weighed_count, unmet, remark) = each(
    (5, 4, "", "Just the thing."),
    (6, 4, "Weight 71–89 g 90 g", "Too heavy!"),
    (7, 3, "Slices 4 3", "Too few slices!"),
  )

  tab = open_day(:tuesday, seed: 4)
  expect tab.texts(css("#customer-1 .ham .tolerance")) == ["Slices 4", "Weight 71–89 g"]

  // With their cheese in the bag, the ham decides the sale.
  cut_and_weigh(tab, "cheese", 4)
  wrap(tab)
  wipe_and_cut(tab, "ham", cut_count)
  for _ in 0..weighed_count { tab.click("Weigh 1 from tray 1") }
  expect tab.texts(css(".unmet")).join(", ") == unmet
  wrap(tab)
  expect tab.texts(css("#customer-1 .remark")) == [remark]
  expect tab.count(css("#customer-1 .paid")) == Int(unmet.is_empty())
}

test "a ticket for a thickness is held to the half millimeter, and to its count" with test_tabs {
  (millimeters, count, remark) = each(
    (1.5, 5, "Too thin!"),
    (2.5, 5, "Too thick!"),
    (2.0, 7, "Too many slices!"),
    (2.0, 6, "See you next week."),
  )

  tab = open_shop()
  set_dial_mm(tab, millimeters)
  cut_and_weigh(tab, "bacon", count)
  light(tab, 3)
  wrap(tab)

  // Those ahead object only if there was a sale.
  objections = if remark.ends_with("!") { 0 } else { 2 }
  expect tab.texts(css("#customer-3 .remark")) == [remark]
  expect tab.texts(css(".remark")).count(said => said == "I was before No. 3!") == objections
  expect tab.count(css(".grudge")) == objections
}

test "someone who was passed over pays for their parcel and no more" with test_tabs {
  tab = open_with_weighed("bacon", 5)
  light(tab, 3)
  tab.click("Cut 9")
  wrap(tab)
  wait(5s)
  tab.click("Weigh all of tray 1")
  expect tab.texts(css("output")) == ["157 g"]
  wrap(tab)

  // That's 157 g at $3.20.
  expect tab.texts(css("#customer-1 .stamp")) == ["+$5.02"]
  expect tab.texts(css("#customer-1 .remark")) == ["About time."]
}

test "seed 6 opens Tuesday as it always has, and the same three want two items" with test_tabs {
  tab = open_day(:tuesday, seed: 6)
  expect tab.texts(css(".shelf .weight")) == ["1,025 g", "846 g", "698 g"]
  expect tab.texts(css(".ticket"))[0] == "No. 1 Bacon Cut 2 mm Slices 5–6 68 s"
  tickets = Day.tuesday.arrivals(seed_of(:tuesday, 6)).map(arrival => arrival.person.ticket)
  expect tickets.map(ticket => ticket.items.size) == [1, 1, 1, 1, 2, 2, 1, 1, 1, 2, 1, 1, 1]
  expect tickets.filter_map(ticket => ticket.items.get(1)?.food) == [:bacon, :cheese, :cheese]
}

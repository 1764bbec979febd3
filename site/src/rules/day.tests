import ../helpers/cut_planner { cuts_for }
import ../helpers/samples { all_items, asking_for }
import ../helpers/shop_steps { cut, cut_and_weigh, pass, wrap }
import ./shop { Shop }
import ./slicer { Thickness }
import ./stock { Stock }

test "everyone comes while the door is open, and someone is there at the start" (
  day: Day,
  seed: u32,
) {
  times = day.arrivals(seed).map(arrival => arrival.at)
  expect times.size == day.customers and times == times.sorted()
  expect times[0] == 0 and times.all(at => at < closing_time)
}

test "a seed repeats its day, and another seed doesn't" {
  expect Day.friday.arrivals(1) == Day.friday.arrivals(1)
  expect Day.friday.arrivals(1) != Day.friday.arrivals(2)
}

test "each day has its number of two-item tickets, for two different foods" (seed: u32) {
  for index, count in [0, 3, 4, 5, 5, 5] {
    tickets = Day.all[index].arrivals(seed).map(arrival => arrival.person.ticket)
    expect tickets.count(ticket => Set.of(ticket.items.map(item => item.food)).size == 2) == count
  }
}

// A number that depends on the time, the person, their first item and their patience for it.
fn fingerprint(arrival: Arrival) -> Int {
  person = arrival.person
  first = person.ticket.items[0]
  patience = person.patience - seconds(20) * (person.ticket.items.size - 1)
  item = (Int(first.food) + 1) * first.tolerances.sum(limit => limit.low + limit.high)
  (arrival.at + 1) * (person.looks + person.name.bytes.sum(byte => Int(byte)) + patience + item)
}

test "a seed brings the people, times and first items that it did before there were second ones" {
  expect Day.all.map(day => List.filled_by(50, seed => day.arrivals(seed).sum(fingerprint)).sum())
    == [194287010677, 242190565347, 283113552027, 317350044922, 385167165342, 451857098659]
}

test "a day's second items range over just the same ones as its first" {
  day = Day.all[each(1..6)]
  var firsts = Set<Item>(), others = Set<Item>()
  for seed in 0..1000 {
    for arrival in day.arrivals(seed) {
      _ = firsts.add(arrival.person.ticket.items[0])
      for item in arrival.person.ticket.items[1..] { _ = others.add(item) }
    }
  }

  expect firsts == others
}

test "every item of the week can be filled from every half millimeter of a piece" {
  set_time_limit(120s)
  items = all_items()

  // For each food there are 48 by weight, 12 by count, 5 by thickness and 14 by count and weight.
  expect items.size == 3 * 79

  // These first draw a bacon so thin that four of the thickest slices can be too light.
  thin_bacons: List<Int> = [4490, 11836, 13363, 17267]
  for seed in List.filled_by(40, index => Int(index)) + thin_bacons {
    for food in Food.all {
      var stock = Stock(seed), piece = copy stock.open_piece(food)
      stock.replace_piece(food, 0)
      wanted = items.filter(item => item.food == food)
      while not piece.is_down_to_heel() {
        expect wanted.filter(item => cuts_for(item, piece, stock.open_piece(food)) is none) == []
        _ = piece.cut(1)
      }
    }
  }
}

// From the shortest that the clamp holds to nearly all of the shortest piece.
type LayersLeft = Int where 14 <= it <= 178

// This person has just come in, to find their foods partly cut and the wrong one on the blade.
fn shop_for(person: Person, seed: Int, layers_left: LayersLeft) -> Shop {
  (foods, at) = (person.ticket.items.map(item => item.food), seconds(30) * person.ticket.items.size)
  var shop = Shop(seed, [Arrival { at, person }])
  for food in foods {
    while shop.stock.open_piece(food).remaining_layers() > layers_left {
      extra = shop.stock.open_piece(food).remaining_layers() - layers_left
      throw_away(edit shop, food, if extra > 12 { 11 } else { extra })
    }
  }

  throw_away(edit shop, if foods[0] == :ham { :cheese } else { :ham }, 4)
  pass(edit shop, at - shop.now)
  shop
}

fn throw_away(edit shop: Shop, food: Food, thickness: Thickness) {
  shop.set_dial(thickness)
  cut(edit shop, food, 1)
  shop.bin_tray(0)
}

fn plan(shop: Shop, item: Item) -> List<Thickness>? {
  var later = copy shop.stock
  later.replace_piece(item.food, shop.now)
  cuts_for(item, shop.stock.open_piece(item.food), later.open_piece(item.food))
}

// Plays each item's plan on the real slicer, and says whether No. 1 bought the parcels.
fn is_served(edit shop: Shop) -> Bool {
  for item in shop.unfilled(shop.line.customers[0]) {
    cuts = plan(shop, item) else return false
    for thickness in cuts {
      shop.set_dial(thickness)
      cut_and_weigh(edit shop, item.food, 1)
    }

    wrap(edit shop, 1)
  }

  shop.line.customers[0].status is :served(_)
}

test "the least patient customer can be served any item, even as the piece runs out" {
  set_time_limit(120s)
  for seed, item in all_items() {
    for layers_left in [14, 15, 25, 26, 50, 90] {
      person = asking_for([item], patience: seconds(47))
      var shop = shop_for(person, seed, layers_left)
      expect is_served(edit shop)
    }
  }
}

test "any day's customer can be served in time, with no slice to spare" (
  day: Day,
  seed: u32,
  layers_left: LayersLeft,
) {
  set_time_limit(120s)
  for arrival in day.arrivals(seed) {
    var shop = shop_for(arrival.person, seed, layers_left)
    expect is_served(edit shop)
  }
}

import ../helpers/samples { slices, wanting }
import ../helpers/shop_steps { cut, grams_bought, pass, serve, shop_with }
import ./item { Item }
import ./line { Customer }
import ./move { Move }
import ./piece { Piece, Slice }
import ./slicer { Run, Thickness }

// These tests play whole days with a clerk who judges weights perfectly, at a person's pace.
const thinking_time = 10

type Habit = in_turn | combining

// The next item to cut for someone, which is the food on the blade if they want that.
fn next_item(shop: Shop, customer: Customer) -> Item? {
  var items = shop.unfilled(customer)
  if customer.number == shop.wrapping_for() {
    items.retain(item => item.fault(shop.stock.scale) is not none)
  }

  items.first_where(item => item.food == shop.slicer.residue) else items.first()
}

fn choose(shop: Shop, habit: Habit) -> Customer? {
  waiting = shop.line.waiting().filter(customer => next_item(shop, customer) is not none)
  alike = waiting.first_where(customer => next_item(shop, customer)?.food == shop.slicer.residue)
  if habit == :combining and alike is some(customer) { return customer }
  waiting.first()
}

fn plan(item: Item, piece: Piece) -> (Thickness, Run) {
  for thickness in reverse 2..=12 {
    var rest = copy piece, parcel = List<Slice>()
    for count in 1..=12 {
      parcel.append(slices(item.food, thickness, [rest.cut(thickness)]))
      if item.fault(parcel) is none { return (thickness, count) }
    }
  }

  // No one run will do, so get through this stretch of the piece.
  (12, 2)
}

fn fill(edit shop: Shop, customer: Customer) {
  item = next_item(shop, customer) else customer.person.ticket.items[0]
  while shop.slicer.food != item.food and not shop.can_clamp(item.food) { shop.tick() }
  shop.clamp(item.food)
  (thickness, count) = plan(item, shop.stock.open_piece(item.food))
  pass(edit shop, thinking_time)
  shop.set_dial(thickness)
  shop.run(count)
  while (shop.is_running() or shop.chore is not none) and not shop.is_over() { shop.tick() }
  shop.weigh_all(0)
  pass(edit shop, thinking_time)
  if item.fault(shop.stock.scale) is none { shop.wrap(customer.number) }
  shop.bin_scale()
}

fn play(day: Day, seed: Int, habit: Habit) -> Shop {
  var shop = Shop(seed, day.arrivals(seed))
  while not shop.is_over() {
    pass(edit shop, thinking_time)
    if choose(shop, habit) is some(customer) { fill(edit shop, customer) }
  }

  shop
}

fn ten_days(day: Day, habit: Habit) -> List<Totals> {
  List.filled_by(10, seed => Totals(play(day, seed, habit)))
}

test "serving in turn offends nobody, and on Monday loses nobody" {
  expect ten_days(:monday, :in_turn).all(totals => totals.served == 11 and totals.offended == 0)
}

test "on Saturday, combining orders serves more people and offends some" {
  (fair, quick) = (ten_days(:saturday, :in_turn), ten_days(:saturday, :combining))
  expect quick.sum(totals => totals.served) > fair.sum(totals => totals.served)
  expect fair.all(totals => totals.offended == 0) and quick.all(totals => totals.offended > 0)
}

test "at closing, every customer and every gram is accounted for" {
  shop = play(:friday, each(0..8), each(Habit.in_turn, Habit.combining))
  (totals, rows) = (Totals(shop), accounts(shop.stock))
  expect totals.served + totals.walkouts == Day.friday.customers
  expect rows.all(row => row.sold + row.scraps + row.remaining == row.starting)
  expect rows.sum(row => row.sold) == totals.grams_sold
  expect Waste.all.sum(reason => grams_wasted(shop.stock, reason)) == totals.grams_scrapped
}

test "the till adds up a tipper, someone passed over, a walkout and scraps of each food" {
  var shop = shop_with([wanting(:ham, 2), wanting(:cheese, 3), wanting(:bacon, 2)])
  for (food, count, number) in [(Food.cheese, 3, 2), (Food.ham, 2, 1), (Food.bacon, 1, 3)] {
    cut(edit shop, food, count)
    serve(edit shop, number)
    cut(edit shop, food, 1)
    shop.bin_tray(0)
  }

  pass(edit shop, 1800)
  expect shop.line.customers.map(customer => grams_bought(customer)) == [36, 70, 0]
  expect shop.stock.scraps.map(scrap => (scrap.slice.food, scrap.slice.grams))
    == [(:cheese, 23), (:ham, 20), (:bacon, 23), (:bacon, 23)]

  // Only No. 2 tips, by 40% of $2.10 for the 54.2 of 60 seconds that they had left.
  expect Totals(shop) == Totals {
    served: 2,
    walkouts: 1,
    offended: 1,
    grams_sold: 106,
    grams_scrapped: 89,
    sales: 101 + 210,
    tips: 75,
    scrap_cost: 35 + 28 + 74,
  }

  expect Totals(shop).takings() == 249
}

// A player who mixes real work, for any ticket, with presses that make no sense.
type Whim = press(Move) | idle(ticks: u8) | fill(choice: u8) | treat(choice: u8)
type Whims = List<Whim> where it.size <= 30

fn treat(edit shop: Shop, customer: Customer) {
  if shop.slicer.food is none { shop.clamp(:ham) }
  shop.run(1)
  pass(edit shop, 2 * thinking_time)
  shop.weigh_one(0)
  shop.give_taste(customer.number)
}

fn play_whims(day: Day, seed: Int, whims: [Whim]) -> Shop {
  var shop = Shop(seed, day.arrivals(seed))
  while not shop.is_over() {
    pass(edit shop, thinking_time)
    for whim in whims {
      waiting = shop.line.waiting()
      match whim {
        :press(move) => move.make(edit shop)
        :idle(ticks) => pass(edit shop, ticks)
        :fill(choice) => if not waiting.is_empty() {
          fill(edit shop, waiting[choice % waiting.size])
        }
        :treat(choice) => if not waiting.is_empty() {
          treat(edit shop, waiting[choice % waiting.size])
        }
      }
    }
  }

  shop
}

fn in_cutting_order(heap: [Slice]) -> List<Slice> { heap.sorted_by(slice => slice.cut_at) }

// The claims cover only calls that return, so this also shows that a day ends without a panic.
test "however a day is played, its receipt agrees with the parcels and the pieces" (
  day: Day,
  seed: u32,
  whims: Whims,
) {
  set_time_limit(120s)
  shop = play_whims(day, seed, whims)
  var bought = List<Slice>(), parcel_count = 0
  for customer in shop.line.customers {
    if customer.status is :served(sale) {
      parcels = [sale.bag, sale.parcel].filter(heap => not heap.is_empty())
      items = customer.person.ticket.items
      expect parcels.size == items.size
      expect items.all(item => parcels.count(heap => item.fault(heap) is none) == 1)
      bought.extend(sale.bag + sale.parcel)
      parcel_count += parcels.size
    }
  }

  totals = Totals(shop)
  expect in_cutting_order(bought) == in_cutting_order(shop.stock.sold)
  expect shop.stock.scraps.count(scrap => scrap.reason == :tasted)
    == shop.line.customers.count(customer => customer.has_tasted)
  expect totals.served + totals.walkouts == day.customers
  expect totals.grams_sold + totals.grams_scrapped
    == shop.stock.pieces.sum(piece => piece.starting_grams - piece.remaining_grams)

  // These are in hundredths of a cent. Each parcel is rounded once, and so is each food's scrap.
  sales = bought.sum(slice => slice.grams * slice.food.price)
  scraps = shop.stock.scraps.sum(scrap => scrap.slice.grams * scrap.slice.food.price / 2)
  expect (100 * totals.sales - sales).abs() <= 50 * parcel_count
  expect (100 * totals.scrap_cost - scraps).abs() <= 50 * Food.all.size
}

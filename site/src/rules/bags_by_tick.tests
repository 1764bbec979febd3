// Two-item tickets, played on the real slicer. Every test starts from this line:
//
//   No. 1  cheese  1 slice
//   No. 2  ham     88–112 g  2–3.5 mm  and bacon  4 slices  2–3 mm, with 90 s of patience
//   No. 3  ham     88–112 g  2–3.5 mm
import ../helpers/samples { asking_for, by_count, wanting }
import ../helpers/shop_steps {
  cut, pass, pass_until_patience, pass_until_time, serve, shop_with, wrap, wrap_ticks,
}
import ./clock { seconds }
import ./day { Arrival }
import ./food { Food }
import ./item { Fault, Item, Tolerance }
import ./piece { Piece, weigh }
import ./report { Totals, accounts, grams_wasted }
import ./shop { Shop }

// They come late enough for the first parcels to be cut beforehand.
const arrival_time = seconds(24)

// Unless a test says otherwise, the other two outlast No. 2.
fn open(at: Int = arrival_time, others_seconds: Int = 120) -> Shop {
  ham = Item {
    food: :ham,
    tolerances: [
      Tolerance { measure: :weight, low: 88, high: 112 },
      Tolerance { measure: :thickness, low: 4, high: 7 },
    ],
  }

  people = [
    wanting(:cheese, 1, patience: seconds(others_seconds)),
    asking_for([ham, by_count(:bacon, 4)], patience: seconds(90)),
    asking_for([ham], patience: seconds(others_seconds)),
  ]

  // This seed's pieces yield each weight that's needed, and its first five slices of ham are 103 g.
  Shop(216, people.map(person => Arrival { at, person }))
}

// Bacon is asked for by count, so 67 g of it has to be four slices, and 50 g three.
fn slices_to_make(grams: Int, piece: Piece) -> Int? {
  var rest = copy piece, total = 0
  for count in 1..=6 {
    total += rest.cut(4)
    if total == grams and (piece.shape.food != :bacon or count == grams / 16) { return count }
  }

  none
}

fn tray_of(shop: Shop, food: Food) -> Int { shop.stock.tray_for(food, 4) else panic("no tray") }

// Bins 2 mm slices until a run of them weighs just this much, and leaves that run on its tray.
fn cut_grams(edit shop: Shop, food: Food, grams: Int) {
  loop {
    count = slices_to_make(grams, shop.stock.open_piece(food))
    cut(edit shop, food, count else 1)
    if count is not none { return }
    shop.bin_tray(tray_of(shop, food))
  }
}

fn weigh_out(edit shop: Shop, food: Food, grams: Int) {
  cut_grams(edit shop, food, grams)
  shop.weigh_all(tray_of(shop, food))
}

fn wait_for_the_line(edit shop: Shop) {
  while shop.is_anyone_due() { shop.tick() }
}

fn wrap_once_in_line(edit shop: Shop, number: Int) {
  wait_for_the_line(edit shop)
  wrap(edit shop, number)
}

fn serve_the_cheese(edit shop: Shop) {
  if shop.stock.trays[tray_of(shop, :cheese)].is_empty() { cut(edit shop, :cheese, 1) }
  shop.weigh_all(tray_of(shop, :cheese))
  wrap_once_in_line(edit shop, 1)
}

fn give(edit shop: Shop, number: Int, food: Food, grams: Int) {
  weigh_out(edit shop, food, grams)
  wrap_once_in_line(edit shop, number)
}

fn bags(shop: Shop) -> List<Int> {
  shop.line.customers.map(customer => weigh(shop.bag_of(customer)))
}

fn grudges(shop: Shop) -> List<List<Int>> { shop.line.customers.map(c => c.passed_over_by) }

// The patience that each waiting customer has lost, beyond the time that has gone by.
fn penalties(shop: Shop) -> List<Int> {
  shop.line.waiting().map(c => c.person.patience - (shop.now - arrival_time) - c.patience_left)
}

fn bill(shop: Shop, number: Int) -> (Int, Int) {
  customer = shop.line.customers[number - 1]
  (customer.cents_paid(), customer.cents_tipped())
}

test "in turn, either parcel is bagged for nothing, and each is rounded by itself at the sale" {
  ham = (Food.ham, 103)
  bacon = (Food.bacon, 67)
  (first, second) = each((ham, bacon), (bacon, ham))
  var shop = open()
  cut(edit shop, :cheese, 1)
  cut_grams(edit shop, first.0, first.1)
  serve_the_cheese(edit shop)
  before = Totals(shop)
  shop.weigh_all(tray_of(shop, first.0))
  pass_until_patience(edit shop, 2, 799)
  wrap(edit shop, 2)
  expect shop.stock.scale.is_empty() and bags(shop) == [0, first.1, 0] and Totals(shop) == before

  bagged_at = shop.now
  weigh_out(edit shop, second.0, second.1)
  pass_until_time(edit shop, bagged_at + seconds(30))
  wrap(edit shop, 2)
  expect shop.line.customers[1].patience_left == seconds(45) and bill(shop, 2) == (502, 100)
  expect Totals(shop).served == 2 and Totals(shop).grams_sold == before.grams_sold + 170
}

test "out of turn, bagging offends nobody, and the sale offends those ahead once" {
  var shop = open()
  give(edit shop, 2, :bacon, 67)
  expect grudges(shop) == [[], [], []] and penalties(shop) == [0, 0, 0]
  var fair = copy shop
  serve_the_cheese(edit fair)
  expect bill(fair, 1).1 > 0

  give(edit shop, 2, :ham, 103)
  expect grudges(shop) == [[2], [], []] and penalties(shop) == [seconds(8), 0]
}

test "someone who's passed over keeps their bag, and doesn't tip" {
  var shop = open()
  serve_the_cheese(edit shop)
  give(edit shop, 2, :ham, 103)
  give(edit shop, 3, :ham, 100)
  expect grudges(shop) == [[], [3], []] and penalties(shop) == [seconds(8)]
  expect bags(shop) == [0, 103, 0]
  give(edit shop, 2, :bacon, 67)
  expect bill(shop, 2) == (502, 0)
}

fn expect_refusal(edit shop: Shop, fault: Fault) {
  wait_for_the_line(edit shop)
  expect shop.refusal(shop.line.customers[1]) == fault
  wrap(edit shop, 2)
  expect shop.log.last()?.happening == :refused(2, fault)
}

test "a refusal scraps only that parcel" {
  var shop = open()
  weigh_out(edit shop, :ham, 103)
  weigh_out(edit shop, :bacon, 67)
  expect_refusal(edit shop, :mixed_foods)
  expect grams_wasted(shop.stock, :refused) == 170 and bags(shop) == [0, 0, 0]

  give(edit shop, 2, :ham, 103)
  weigh_out(edit shop, :ham, 100)
  expect_refusal(edit shop, :already_bagged)
  weigh_out(edit shop, :bacon, 50)
  expect shop.stock.scale.size == 3
  expect_refusal(edit shop, :under(:count))
  expect bags(shop) == [0, 103, 0] and penalties(shop) == [0, 0, 0]
  expect Totals(shop).offended == 0 and grams_wasted(shop.stock, :refused) == 320
}

test "a walkout's bag is left behind at once, even if they're the day's last customer" {
  is_last = each(false, true)
  var shop = if is_last { open(at: seconds(170), others_seconds: 10) } else { open() }
  give(edit shop, 2, :ham, 103)
  pass_until_patience(edit shop, 2, 1)
  before = Totals(shop)
  expect before.grams_scrapped == 0 and before.takings() == 0

  shop.tick()
  expect shop.is_over() == is_last and bill(shop, 2) == (0, 0)
  expect Totals(shop)
    == Totals { ..before, walkouts: before.walkouts + 1, grams_scrapped: 103, scrap_cost: 144 }
  expect grams_wasted(shop.stock, :left_behind) == 103
  row = accounts(shop.stock)[0]
  expect (row.name, row.sold, row.scraps, row.starting - row.remaining) == ("Ham 1", 0, 103, 103)
}

test "someone whose patience ends during the first wrap stays for it, and leaves it behind" {
  var shop = open()
  weigh_out(edit shop, :ham, 103)
  pass_until_patience(edit shop, 2, seconds(1))
  shop.wrap(2)
  pass(edit shop, wrap_ticks - 1)
  expect shop.line.is_waiting(2)
  shop.tick()
  expect shop.line.customers[1].status == :walked_out and grudges(shop) == [[], [], []]
  expect grams_wasted(shop.stock, :left_behind) == 103 and grams_wasted(shop.stock, :refused) == 0
}

test "someone whose patience ends during the second wrap buys both, with no tip" {
  var shop = open()
  give(edit shop, 2, :ham, 103)
  weigh_out(edit shop, :bacon, 67)
  pass_until_patience(edit shop, 2, seconds(1))
  wrap(edit shop, 2)
  pass(edit shop, seconds(180))
  expect bill(shop, 2) == (502, 0) and grams_wasted(shop.stock, :left_behind) == 0
}

test "if that second parcel is refused, it's counted apart from the bag" {
  var shop = open()
  give(edit shop, 2, :ham, 103)
  weigh_out(edit shop, :ham, 100)
  pass_until_patience(edit shop, 2, seconds(1))
  wrap(edit shop, 2)
  expect grams_wasted(shop.stock, :left_behind) == 103 and grams_wasted(shop.stock, :refused) == 100
}

test "several customers have bags at once, and two can leave theirs on the same tick" {
  var shop = shop_with([1, 2, 3].map(n => asking_for([by_count(:ham, n), by_count(:bacon, 1)])))
  for number in 1..=3 {
    cut(edit shop, :ham, number)
    serve(edit shop, number)
  }

  bagged = bags(shop)
  cut(edit shop, :bacon, 1)
  bacon = weigh(shop.stock.trays[0])
  serve(edit shop, 1)
  pass_until_time(edit shop, seconds(60))
  expect bagged.all(grams => grams > 0) and Totals(shop).grams_sold == bagged[0] + bacon
  expect grams_wasted(shop.stock, :left_behind) == bagged[1] + bagged[2]
}

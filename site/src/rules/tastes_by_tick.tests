// Tastes, played to the tick with ?seed=6. helpers/page_steps.tests describes that Monday.
import ../helpers/samples { seed_of }
import ../helpers/shop_steps {
  cut, cut_and_weigh, pass_until_patience, pass_until_time, serve, wrap_ticks,
}
import ./clock { seconds }
import ./day { Day }
import ./food { Food }
import ./piece { weigh }
import ./report { Totals, accounts, grams_wasted }
import ./shop { Shop }
import ./slicer { Run }

fn open(day: Day) -> Shop {
  seed = seed_of(day, 6)
  Shop(seed, day.arrivals(seed))
}

// Monday at 20 seconds, with these slices on the scale.
fn weighed(food: Food, count: Run) -> Shop {
  var shop = open(:monday)
  cut_and_weigh(edit shop, food, count)
  pass_until_time(edit shop, seconds(20))
  shop
}

// These are in ticks.
fn patiences(shop: Shop) -> List<Int> { shop.line.customers[..3].map(c => c.patience_left) }

// Sells to No. 1 with this many seconds left, and returns the price and the tip.
fn sell_to_the_first(edit shop: Shop, seconds_left: Int) -> (Int, Int) {
  // The wrap's last tick costs a buyer no patience.
  pass_until_patience(edit shop, 1, seconds(seconds_left) + wrap_ticks - 1)
  serve(edit shop, 1)
  buyer = shop.line.customers[0]
  expect buyer.patience_left == seconds(seconds_left)
  (buyer.cents_paid(), buyer.cents_tipped())
}

test "a slice too many goes to someone who wants another food, and passes nobody over" {
  var shop = weighed(:bacon, 9)
  expect weigh(shop.stock.scale) == 170 and patiences(shop) == [580, 640, 680]
  shop.give_taste(2)
  expect weigh(shop.stock.scale) == 152 and patiences(shop) == [580, 740, 680]
  totals = Totals(shop)
  expect (totals.offended, totals.grams_scrapped, totals.takings()) == (0, 18, -29)
}

test "nobody gets a second taste, and the first is in the books at closing" {
  var shop = weighed(:bacon, 9)
  shop.give_taste(2)
  before = copy shop
  shop.give_taste(2)
  expect shop == before and shop.can_give_taste(1)
  expect sell_to_the_first(edit shop, 39) == (486, 97)
  while not shop.is_over() { shop.tick() }
  (totals, bacon) = (Totals(shop), accounts(shop.stock)[1])
  expect (grams_wasted(shop.stock, :tasted), totals.served, totals.takings()) == (18, 1, 554)
  expect (bacon.sold, bacon.scraps, bacon.remaining, bacon.starting) == (152, 18, 438, 608)
}

test "a taste's ten seconds raise the tip" {
  var tasted = weighed(:bacon, 9), untasted = weighed(:bacon, 8)
  tasted.give_taste(1)
  expect patiences(tasted) == [680, 640, 680]
  expect sell_to_the_first(edit tasted, 65) == (486, 162)
  expect sell_to_the_first(edit untasted, 55) == (486, 137)
}

test "someone who was passed over may have a taste, but still won't tip" {
  var shop = weighed(:bacon, 5)
  serve(edit shop, 3)
  cut_and_weigh(edit shop, :bacon, 1)
  pass_until_time(edit shop, seconds(30))
  expect (weigh(shop.stock.sold), weigh(shop.stock.scale)) == (97, 19)
  expect patiences(shop)[..2] == [400, 460]
  shop.give_taste(1)
  expect patiences(shop)[..2] == [500, 460] and not shop.can_give_taste(2)
  cut(edit shop, :bacon, 9)
  (paid, tip) = sell_to_the_first(edit shop, 30)
  expect paid > 0 and tip == 0
}

test "a taste during a wipe doesn't hold it up" {
  var shop = weighed(:ham, 2)
  shop.clamp(:bacon)
  pass_until_time(edit shop, seconds(21))
  expect weigh(shop.stock.scale) == 43 and patiences(shop)[2] == 670
  shop.give_taste(3)
  expect weigh(shop.stock.scale) == 20 and patiences(shop)[2] == 770
  expect Totals(shop).grams_scrapped == 23
  while shop.is_changing_food() { shop.tick() }
  expect shop.now == seconds(25)
}

test "a taste at the last moment puts off a walkout, and isn't left behind" {
  var shop = weighed(:ham, 1)
  pass_until_time(edit shop, seconds(77))
  expect patiences(shop)[0] == 10
  shop.give_taste(1)
  expect patiences(shop)[0] == 110
  while shop.line.is_waiting(1) { shop.tick() }
  expect shop.now == seconds(88) and Totals(shop).sales == 0
  expect grams_wasted(shop.stock, :tasted) == 20 and grams_wasted(shop.stock, :left_behind) == 0
}

test "a taste leaves a bag alone, and fills no item" {
  var shop = open(:wednesday)
  shop.set_dial(8)
  cut(edit shop, :cheese, 3)
  serve(edit shop, 1)
  cut_and_weigh(edit shop, :cheese, 1)
  pass_until_time(edit shop, seconds(30))
  expect weigh(shop.stock.scale) == 40 and patiences(shop)[0] == 570
  shop.give_taste(1)
  taster = shop.line.customers[0]
  expect taster.patience_left == 670 and weigh(shop.bag_of(taster)) == 118
  expect shop.unfilled(taster).map(item => item.food) == [:ham] and Totals(shop).takings() == -60
}

test "no taste comes out of a parcel that's being wrapped" {
  var shop = weighed(:bacon, 9)
  shop.wrap(1)
  before = copy shop
  shop.give_taste(each(1, 2))
  expect shop == before
}

test "no taste goes to someone who has left, or hasn't come" {
  var shop = weighed(:ham, 1)
  pass_until_time(edit shop, seconds(78))
  before = copy shop
  shop.give_taste(each(0, 1, 11))
  expect shop == before
}

// Steps that the tests of the rules share. They play a shop tick by tick, with no page.
import ../rules/day { Arrival }
import ../rules/food { Food }
import ../rules/line { Customer, Person }
import ../rules/piece { weigh }
import ../rules/shop { Shop }
import ../rules/slicer { Run }

// A wrap takes 2.5 seconds. The tests keep their own figure, so that they check the code's.
pub const wrap_ticks = 25

pub fn shop_with(people: [Person]) -> Shop {
  Shop(1, people.map(person => Arrival { at: 0, person }))
}

pub fn pass(edit shop: Shop, ticks: Int) {
  for _ in 0..ticks { shop.tick() }
}

pub fn pass_until_time(edit shop: Shop, time: Int) {
  expect shop.now <= time
  pass(edit shop, time - shop.now)
}

// Waits until this customer has so many ticks of patience left.
pub fn pass_until_patience(edit shop: Shop, number: Int, ticks_left: Int) {
  while shop.line.customers.size < number { shop.tick() }
  pass(edit shop, shop.line.customers[number - 1].patience_left - ticks_left)
  expect shop.line.customers[number - 1].patience_left == ticks_left
}

pub fn cut(edit shop: Shop, food: Food, count: Run) {
  shop.clamp(food)
  shop.run(count)
  while shop.slicer.slices_to_cut > 0 { shop.tick() }
}

// The slices have to fall on the first tray.
pub fn cut_and_weigh(edit shop: Shop, food: Food, count: Run) {
  cut(edit shop, food, count)
  shop.weigh_all(0)
}

// Wraps what's on the scale, and waits until it's handed over.
pub fn wrap(edit shop: Shop, number: Int) {
  shop.wrap(number)
  pass(edit shop, wrap_ticks)
}

// Wraps whatever is on the first tray.
pub fn serve(edit shop: Shop, number: Int) {
  shop.weigh_all(0)
  wrap(edit shop, number)
}

pub fn grams_bought(customer: Customer) -> Int {
  if customer.status is :served(sale) { weigh(sale.bag) + weigh(sale.parcel) } else { 0 }
}

// Takes the advice at its word, on benches that a newcomer might have made.
import ./advice { advice }
import ./rules/day { Day }
import ./rules/line { Person }
import ./rules/order { Order }
import ./rules/piece { Slice, weigh }
import ./rules/samples { shop_with, slices }
import ./rules/shop { Shop }
import ./rules/slicer { Run, Thickness }
import ./rules/stock { TrayNumber }

data Attempt { thickness: Thickness, cut: Run, tray: TrayNumber, weighed: Run }
type Attempts = List<Attempt> where it.size <= 5

// Whether any slices at all could be added to make a parcel that's bought.
fn can_be_finished(order: Order, parcel: [Slice]) -> Bool {
  missing = max(0, (order.tolerance(:weight)?.low else 0) - weigh(parcel))
  thickness = order.tolerance(:thickness)?.low else 4
  for count in 0..=12 {
    weights = List.filled_by(count, index => if index == 0 { missing } else { 0 })
    if order.fault(parcel + slices(order.food, thickness, weights)) is none { return true }
  }

  false
}

fn weigh_until_it_fits(start: Shop, order: Order, tray: TrayNumber) -> List<Slice> {
  var shop = copy start
  while order.fault(shop.stock.scale) is not none and not shop.stock.trays[tray].is_empty() {
    shop.weigh_one(tray)
  }

  shop.stock.scale
}

// Whether some number of slices like the next one would make a parcel that's bought.
fn has_number_to_press(shop: Shop, order: Order) -> Bool {
  food = shop.slicer.food else return false
  grams = shop.stock.open_piece(food).next_slice_grams(shop.slicer.thickness)
  for count in 1..=100 {
    added = slices(food, shop.slicer.thickness, List.filled(count, grams))
    if order.fault(shop.stock.scale + added) is none { return true }
  }

  false
}

fn check_advice(shop: Shop) {
  customer = shop.line.customers[0]
  (order, said) = (customer.person.ticket.items[0], advice(shop, customer))
  if said.contains("Wrap it") { expect order.fault(shop.stock.scale) is none }
  if said.contains("Put some back") { expect not can_be_finished(order, shop.stock.scale) }
  if said.contains("Press") { expect has_number_to_press(shop, order) }
  if said.contains("won't fit") { expect not has_number_to_press(shop, order) }
  for tray in 0..3 {
    if said.contains("from tray {tray + 1}") {
      expect can_be_finished(order, weigh_until_it_fits(shop, order, tray))
    }
  }
}

test "whatever the advice says to cut, weigh or wrap can end in a sale" (
  day: Day,
  seed: u32,
  attempts: Attempts,
) {
  set_time_limit(120s)
  for arrival in day.arrivals(seed) {
    var shop = shop_with([Person { ..arrival.person, patience: 5000 }])
    for attempt in attempts {
      shop.clamp(arrival.person.ticket.items[0].food)
      shop.set_dial(attempt.thickness)
      check_advice(shop)
      shop.run(attempt.cut)
      while shop.is_cutting() or shop.is_changing_food() { shop.tick() }
      shop.run(0)
      check_advice(shop)
      for _ in 0..attempt.weighed {
        shop.weigh_one(attempt.tray)
        check_advice(shop)
      }
    }
  }
}

// Takes the advice at its word, on benches that a newcomer might have made.
import ./advice { advice }
import ./helpers/samples { slices }
import ./helpers/shop_steps { shop_with, wrap }
import ./rules/day { Day }
import ./rules/item { Item }
import ./rules/line { Person }
import ./rules/piece { Slice, weigh }
import ./rules/shop { Shop }
import ./rules/slicer { Run, Thickness, longest_run }
import ./rules/stock { TrayNumber }

data Attempt { thickness: Thickness, cut: Run, tray: TrayNumber, weighed: Run, item: u8 }
type Attempts = List<Attempt> where it.size <= 5

// Whether any slices at all could be added to make a parcel that's bought.
fn can_be_finished(item: Item, parcel: [Slice]) -> Bool {
  missing = max(0, (item.tolerance(:weight)?.low else 0) - weigh(parcel))
  thickness = item.tolerance(:thickness)?.low else 4
  for count in 0..=12 {
    weights = List.filled_by(count, index => if index == 0 { missing } else { 0 })
    if item.fault(parcel + slices(item.food, thickness, weights)) is none { return true }
  }

  false
}

fn weigh_until_it_fits(start: Shop, item: Item, tray: TrayNumber) -> List<Slice> {
  var shop = copy start
  while item.fault(shop.stock.scale) is not none and not shop.stock.trays[tray].is_empty() {
    shop.weigh_one(tray)
  }

  shop.stock.scale
}

// The fewest slices like the next one that would make a parcel that's bought, tried one by one.
fn fewest_to_cut(shop: Shop, item: Item) -> Int? {
  food = try shop.slicer.food
  grams = shop.stock.open_piece(food).next_slice_grams(shop.slicer.thickness)
  for count in 1..=100 {
    added = slices(food, shop.slicer.thickness, List.filled(count, grams))
    if item.fault(shop.stock.scale + added) is none { return count }
  }

  none
}

fn check_advice(shop: Shop) {
  recipient = shop.line.customers[0]
  (item, said) = (shop.item_in_hand(recipient), advice(shop, recipient))
  if said.contains("Wrap it") {
    expect item.fault(shop.stock.scale) is none and shop.refusal(recipient) is none
    expect shop.can_wrap(1)
  }

  if said.contains("Put some back") { expect not can_be_finished(item, shop.stock.scale) }
  if said.contains("Press") {
    // It owns up to a second run exactly when no key would do.
    expect fewest_to_cut(shop, item) is some(count)
      and said.contains("more will be needed") == (count > longest_run)
  }

  if said.contains("won't fit") { expect fewest_to_cut(shop, item) is none }
  for tray in 0..3 {
    if said.contains("from tray {tray + 1}") {
      expect can_be_finished(item, weigh_until_it_fits(shop, item, tray))
    }
  }
}

test "whatever the advice says to cut, weigh or wrap can end in a sale" (
  day: Day,
  seed: u32,
  attempts: Attempts,
) {
  set_time_limit(120s)
  for arrival in day.arrivals(seed) {
    var shop = shop_with([Person { ..arrival.person, patience: 5000 }])
    for attempt in attempts {
      items = arrival.person.ticket.items
      shop.clamp(items[attempt.item % items.size].food)
      shop.set_dial(attempt.thickness)
      check_advice(shop)
      shop.run(attempt.cut)
      while shop.is_cutting() or shop.is_changing_food() { shop.tick() }
      shop.run(0)
      check_advice(shop)
      for _ in 0..attempt.weighed {
        shop.weigh_one(attempt.tray)
        check_advice(shop)
        if shop.needs_bag(shop.line.customers[0]) and shop.refusal(shop.line.customers[0]) is none {
          wrap(edit shop, 1)
        }
      }
    }
  }
}

// What more slices like the next one would be good for.
import ./food { Food }
import ./item { Item, Tolerance }
import ./line { Customer }
import ./piece { Slice, weigh }
import ./shop { Shop }

// The slice that would fall if this food were cut now.
pub fn next_slice(shop: Shop, food: Food) -> Slice {
  (piece_id, thickness) = (shop.stock.open_id(food), shop.slicer.thickness)
  piece = shop.stock.pieces[piece_id]
  grams = piece.next_slice_grams(thickness)
  Slice { piece_id, food, thickness, grams, depth: piece.depth(), cut_at: shop.now }
}

spec fn copies(slice: Slice, count: Int) -> [Slice] { range_list(0, count).map(_ => slice) }

// Whether adding this many copies of the slice, and at least one, makes a parcel that fits.
spec fn fits_with(item: Item, parcel: [Slice], slice: Slice, count: Int) -> Bool {
  count >= 1 and item.is_met_by(parcel + copies(slice, count))
}

// The fewest more slices like this one that make the parcel fit, or none if no number does.
pub fn slices_needed(item: Item, parcel: [Slice], slice: Slice) -> Int? {
  require slice.grams > 0
  claim if result is some(fewest) { fits_with(item, parcel, slice, fewest) }
  claim every count: Int {
    if fits_with(item, parcel, slice, count) { result is some(fewest) and fewest <= count }
  }

  // Once every lower limit is reached, another slice can only do harm.
  needs = item.tolerances.map(limit => slices_to_reach(limit, parcel, slice))
  fewest = max(1, needs.max() else 1)
  proof weight_with(parcel, slice, fewest)
  prove every count: Int {
    if fits_with(item, parcel, slice, count) {
      fewest <= count and fits_with(item, parcel, slice, fewest)
    }
  } by {
    weight_with(parcel, slice, count)
    prove fewest <= count
  }

  if item.fault(parcel + List.filled(fewest, slice)) is none { fewest } else { none }
}

proof fn weight_with(parcel: [Slice], slice: Slice, count: Int) {
  claim if count >= 0 {
    (parcel + copies(slice, count)).sum(one => one.grams)
      == parcel.sum(one => one.grams) + count * slice.grams
  }
}

// How many more slices like this one it takes to reach the tolerance's lower end.
fn slices_to_reach(limit: Tolerance, parcel: [Slice], slice: Slice) -> Int {
  match limit.measure {
    :weight => (limit.low - weigh(parcel)).ceil_div(slice.grams)
    :count => limit.low - parcel.size
    :thickness => 0
  }
}

// Whether slices like this one would fit an item that isn't bagged, by themselves or added to
// what's on the scale. A parcel that's being wrapped is no longer there to add to.
spec fn could_be_supplied(customer: Customer, shop: Shop, slice: Slice) -> Bool {
  opaque
  any item in customer.person.ticket.items {
    (every bagged in shop.bag_of(customer) { bagged.food != item.food }) and any count: Int {
      fits_with(item, [], slice, count)
        or (shop.chore is not some(:wrapping(_))
          and fits_with(item, shop.stock.scale, slice, count))
    }
  }
}

// The numbers of the waiting tickets that slices like this one could fill.
pub fn suited(shop: Shop, slice: Slice) -> List<Int> {
  claim every number in result { shop.line.is_waiting(number) }
  claim every customer in shop.line.customers {
    if customer.status is :waiting {
      result.has(customer.number) == could_be_supplied(customer, shop, slice)
    }
  }

  shop.line.waiting()
    .filter(customer => suits(customer, shop, slice))
    .map(customer => customer.number)
}

fn suits(customer: Customer, shop: Shop, slice: Slice) -> Bool {
  claim result == could_be_supplied(customer, shop, slice)

  shop.unfilled(customer).any(item => {
    slices_needed(item, [], slice) is not none
      or (shop.is_scale_free() and slices_needed(item, shop.stock.scale, slice) is not none)
  })
}

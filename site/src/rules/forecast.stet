// What more slices like the next one would be good for.
import ./food { Food }
import ./line { Customer }
import ./order { Order }
import ./piece { Slice }
import ./shop { Shop }

// The slice that would fall if this food were cut now.
pub fn next_slice(shop: Shop, food: Food) -> Slice {
  (piece_id, thickness) = (shop.stock.open_id(food), shop.slicer.thickness)
  piece = shop.stock.pieces[piece_id]
  grams = piece.next_slice_grams(thickness)
  Slice { piece_id, food, thickness, grams, depth: piece.depth(), cut_at: shop.now }
}

// Whether adding this many copies of the slice, and at least one, makes a parcel that fits.
spec fn fits_with(order: Order, parcel: [Slice], slice: Slice, count: Int) -> Bool {
  count >= 1 and order.is_met_by(parcel + List.filled(count, slice))
}

// Whether slices like this one would fit an item that isn't bagged, by themselves or added to
// what's on the scale. A parcel that's being wrapped is no longer there to add to.
spec fn could_be_supplied(customer: Customer, shop: Shop, slice: Slice) -> Bool {
  any item in customer.person.ticket.items {
    (every bagged in customer.bag { bagged.food != item.food }) and any count: Int {
      fits_with(item, [], slice, count)
        or (shop.chore is not some(:wrapping(_))
          and fits_with(item, shop.stock.scale, slice, count))
    }
  }
}

// The numbers of the waiting tickets that slices like this one could fill.
pub fn suited(shop: Shop, slice: Slice) -> List<Int> {
  claim every number in result { shop.line.is_waiting(number) }
  claim every customer in shop.line.customers {
    if customer.status is :waiting {
      result.has(customer.number) == could_be_supplied(customer, shop, slice)
    }
  }

  shop.line.waiting()
    .filter(customer => customer.unfilled().any(item => item.can_use(slice.food, slice.thickness)))
    .map(customer => customer.number)
}

// What only the page asks. No rule depends on these answers.
part of shop

// How long it would be, if this food were chosen now, until it could be cut.
pub fn Shop.ticks_to_change(self, food: Food) -> Int {
  wipe = if @chore == :wiping {
    @chore_began + Chore.wiping.ticks - @now
  } else if @slicer.needs_wipe_for(food) {
    Chore.wiping.ticks
  } else {
    0
  }

  wipe + Chore.clamping.ticks
}

// How long it is until the first of a tray's slices dries out.
pub fn Shop.ticks_until_dry(self, tray: TrayNumber) -> Int {
  spec slices = @stock.trays[tray]
  claim result >= 0
  claim result == 0
    or every slice in slices { @now + result - slice.cut_at <= stated.shelf_life_ticks() }
  claim slices.size == 0
    or any slice in slices { @now + result - slice.cut_at >= stated.shelf_life_ticks() }

  // A slice that comes back from the scale can be past its time already.
  oldest = @stock.trays[tray].map(slice => slice.cut_at).min() else @now
  max(0, oldest + shelf_life - @now)
}

// The unfilled item that you seem to be working on. Slices come off the top of the scale, so of two
// foods there, the lower one counts.
pub fn Shop.item_in_hand(self, customer: Customer) -> Item {
  claim customer.person.ticket.items.has(result)
  claim every slice in @bag_of(customer) { slice.food != result.food }

  items = @unfilled(customer)
  for slice in @stock.scale {
    if items.first_where(item => item.food == slice.food) is some(weighed) { return weighed }
  }

  items.first_where(item => item.food == @slicer.food) else items[0]
}

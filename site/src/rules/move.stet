// Everything that the player can do, whether by a button or a key.
import ./food { Food }
import ./shop { Shop }
import ./slicer { Run, Thickness }
import ./stock { TrayNumber }

pub type Move =
  | clamp(Food)
  | set_dial(Thickness)
  | run(Run)
  | weigh_one(TrayNumber)
  | weigh_all(TrayNumber)
  | bin_tray(TrayNumber)
  | put_back
  | bin_scale
  | wrap(number: Int)
  | give_taste(number: Int)

// The slicer's controls answer and a wrap begins, unless something is in the way.
spec fn Move.has_taken_effect(self, shop: Shop, earlier: Shop) -> Bool {
  is_idle = earlier.slicer.slices_to_cut == 0
  match self {
    :clamp(food) if is_idle and earlier.chore is not some(:wrapping(_)) => shop.slicer.food == food
    :set_dial(thickness) if is_idle => shop.slicer.thickness == thickness
    :run(count) if earlier.slicer.food is not none => shop.slicer.slices_to_cut == count
    :wrap(number) if earlier.chore is none and earlier.stock.scale.size > 0 =>
      not earlier.line.is_waiting(number)
        or (shop.chore == :wrapping(number) and shop.chore_began == shop.now)
    else => true
  }
}

// Who gets a taste by this move. It has to be their first, and can't come out of a wrap.
spec fn Move.taster(self, shop: Shop) -> Int? {
  :give_taste(number) = self else return none
  if shop.stock.scale.size == 0 or shop.chore is some(:wrapping(_)) { return none }
  if not shop.line.is_waiting(number) or shop.line.customers[number - 1].has_tasted { return none }
  number
}

pub fn Move.make(self, edit shop: Shop) {
  // No move makes, changes or sells a slice, or affects a bag. All of that takes time.
  claim shop.stock.has_same_slices(old shop.stock)
    and identical(shop.stock.bags, old shop.stock.bags)
    and identical(shop.stock.sold, old shop.stock.sold)
  claim shop.now == old shop.now
  claim if old shop.stock.is_bench_clear() { shop.stock.is_bench_clear() }

  // No move cleans the blade, or cuts a wipe short.
  claim shop.slicer.residue == old shop.slicer.residue
  claim if old shop.chore == :wiping {
    shop.chore == :wiping and shop.chore_began == old shop.chore_began
  }

  // Once a wrap has begun, nothing can change the parcel, who it's for or when it's ready.
  claim if old shop.chore is some(:wrapping(_)) {
    identical(shop.stock.scale, old shop.stock.scale)
      and shop.chore == old shop.chore
      and shop.chore_began == old shop.chore_began
  }

  claim @has_taken_effect(shop, old shop)

  // A taste takes one slice, affects one customer, and holds up neither your hands nor the slicer.
  claim if @taster(old shop) is some(number) {
    shop.stock.has_only_given_a_taste(old shop.stock)
      and shop.line.has_treated_only(number, old shop.line)
      and shop.slicer == old shop.slicer
      and shop.chore == old shop.chore
      and shop.chore_began == old shop.chore_began
  }

  // Otherwise no customer is affected, and food is thrown away only on purpose.
  claim if @taster(old shop) is none {
    identical(shop.line, old shop.line)
      and shop.stock.only_scrapped_as(:binned, old shop.stock)
      and (self is :bin_tray(_) | :bin_scale or identical(shop.stock.scraps, old shop.stock.scraps))
  }

  match self {
    :clamp(food) => shop.clamp(food)
    :set_dial(thickness) => shop.set_dial(thickness)
    :run(count) => shop.run(count)
    :weigh_one(tray) => shop.weigh_one(tray)
    :weigh_all(tray) => shop.weigh_all(tray)
    :bin_tray(tray) => shop.bin_tray(tray)
    :put_back => shop.put_back()
    :bin_scale => shop.bin_scale()
    :wrap(number) => shop.wrap(number)
    :give_taste(number) => shop.give_taste(number)
  }
}

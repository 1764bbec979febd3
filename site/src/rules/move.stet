// Everything that the player can do, whether by a button or a key.
import ./food { Food }
import ./shop { Shop }
import ./slicer { Run, Thickness }
import ./stock { TrayNumber }

pub type Move =
  | clamp(Food)
  | set_dial(Thickness)
  | run(Run)
  | weigh_one(TrayNumber)
  | weigh_all(TrayNumber)
  | bin_tray(TrayNumber)
  | put_back
  | bin_scale
  | wrap(number: Int)

// The slicer's controls answer and a wrap begins, unless something is in the way.
spec fn Move.has_taken_effect(self, shop: Shop, earlier: Shop) -> Bool {
  is_idle = earlier.slicer.slices_to_cut == 0
  match self {
    :clamp(food) if is_idle and earlier.chore is not some(:wrapping(_)) => shop.slicer.food == food
    :set_dial(thickness) if is_idle => shop.slicer.thickness == thickness
    :run(count) if earlier.slicer.food is not none => shop.slicer.slices_to_cut == count
    :wrap(number) if earlier.chore is none and earlier.stock.scale.size > 0 =>
      not earlier.line.is_waiting(number)
        or (shop.chore == :wrapping(number) and shop.chore_began == shop.now)
    else => true
  }
}

pub fn Move.make(self, edit shop: Shop) {
  // No move makes, changes or sells a slice, or affects a bag or a customer. All of that takes
  // time.
  claim shop.stock.has_same_slices(old shop.stock)
    and identical(shop.stock.bags, old shop.stock.bags)
    and identical(shop.stock.sold, old shop.stock.sold)
  claim identical(shop.line, old shop.line) and shop.now == old shop.now
  claim shop.stock.only_scrapped_as(:binned, old shop.stock)
  claim if old shop.stock.is_bench_clear() { shop.stock.is_bench_clear() }

  // No move cleans the blade, or cuts a wipe short.
  claim shop.slicer.residue == old shop.slicer.residue
  claim if old shop.chore == :wiping {
    shop.chore == :wiping and shop.chore_began == old shop.chore_began
  }

  // Once a wrap has begun, nothing can change the parcel, who it's for or when it's ready.
  claim if old shop.chore is some(:wrapping(_)) {
    identical(shop.stock.scale, old shop.stock.scale)
      and shop.chore == old shop.chore
      and shop.chore_began == old shop.chore_began
  }

  claim @has_taken_effect(shop, old shop)

  // Food is thrown away only on purpose.
  claim self is :bin_tray(_) | :bin_scale or identical(shop.stock.scraps, old shop.stock.scraps)

  match self {
    :clamp(food) => shop.clamp(food)
    :set_dial(thickness) => shop.set_dial(thickness)
    :run(count) => shop.run(count)
    :weigh_one(tray) => shop.weigh_one(tray)
    :weigh_all(tray) => shop.weigh_all(tray)
    :bin_tray(tray) => shop.bin_tray(tray)
    :put_back => shop.put_back()
    :bin_scale => shop.bin_scale()
    :wrap(number) => shop.wrap(number)
  }
}

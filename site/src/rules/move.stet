// Everything that the player can do, whether by a button or a key.
import ./food { Food }
import ./shop { Shop }
import ./slicer { Run, Thickness }
import ./stock { TrayNumber }

pub type Move =
  | clamp(Food)
  | set_dial(Thickness)
  | run(Run)
  | weigh_one(TrayNumber)
  | weigh_all(TrayNumber)
  | bin_tray(TrayNumber)
  | put_back
  | bin_scale
  | wrap(number: Int)

pub fn Move.make(self, edit shop: Shop) {
  match self {
    :clamp(food) => shop.clamp(food)
    :set_dial(thickness) => shop.set_dial(thickness)
    :run(count) => shop.run(count)
    :weigh_one(tray) => shop.weigh_one(tray)
    :weigh_all(tray) => shop.weigh_all(tray)
    :bin_tray(tray) => shop.bin_tray(tray)
    :put_back => shop.put_back()
    :bin_scale => shop.bin_scale()
    :wrap(number) => shop.wrap(number)
  }
}

// One day behind the counter. The slicer and your hands work at the same time, and each does one
// thing at once. This file has the shop's state and what's always true of it, and its parts have
// the rest:
//
//   shop/moves       what the player can do
//   shop/tick        what happens as time passes
//   shop/bags        a bag, from wrap to sale or scrap
//   shop/tick_specs  the spec functions that say what a tick does
//   shop/displays    what only the page asks
import ./clock { closing_time, seconds }
import ./day { Arrival }
import ./food { Food }
import ./item { Fault, Item }
import ./line { Customer, Line }
import ./piece { Slice }
import ./slicer { Run, Slicer, Thickness, thickest }
import ./stated
import ./stock { Stock, TrayNumber, fresh, tray_count }

part shop/moves, shop/tick, shop/bags, shop/tick_specs, shop/displays

// How long a slice lasts on a tray.
pub const shelf_life = seconds(25)

// What your hands are busy with.
pub table Chore         | ticks: Int {
  wiping                | 40
  clamping              | 10
  wrapping(number: Int) | 25
}

pub type Happening =
  | arrived(number: Int)
  | bagged(number: Int)
  | bought(number: Int)
  | refused(number: Int, fault: Fault)
  | tasted(number: Int, food: Food)
  | walked_out(number: Int)
  | sliced
  | clamped
  | ran_out
  | dried_out

pub data Entry { at: Int, happening: Happening }

pub type Shop {
  pub readonly stock: Stock,
  pub readonly line: Line,
  pub readonly slicer: Slicer = Slicer {},
  pub readonly now: Int = 0,
  pub readonly chore: Chore? = none,
  pub readonly chore_began: Int = 0,
  pub readonly log: List<Entry> = [],
  arrivals: List<Arrival>,
}
  // From the moment that another food is chosen, the blade is either clean or being wiped.
  claim if @slicer.food is some(food) and @slicer.residue is some(residue) {
    residue == food or @chore == :wiping
  }
  // Judged by the slices alone, every change of food took at least five seconds: four to wipe the
  // blade, and one to clamp.
  claim every a: Slice {
    every b: Slice {
      if @stock.copies_of(a) > 0 and @stock.copies_of(b) > 0 and a.food != b.food {
        (a.cut_at - b.cut_at).abs() >= stated.food_change_ticks()
      }
    }
  }
  // The next change will take that long too.
  claim @chore_began <= @now
  claim every slice: Slice {
    if @stock.copies_of(slice) > 0 {
      slice.cut_at <= @now
        and slice.cut_at + stated.food_change_ticks() <= @soonest_change_from(slice.food)
    }
  }
  // There's always enough of each food for a slice at any setting of the dial.
  claim every id, piece in @stock.pieces {
    if @stock.is_open(id) { piece.remaining_layers() >= thickest }
  }
  // The slices that count as sold are the very ones in the customers' parcels.
  claim every slice: Slice { @stock.sold.count_of(slice) == @line.copies_bought(slice) }
  // Only someone who's waiting has a bag, and it holds a fitting parcel for one item of their two.
  claim every number, bag in @stock.bags {
    @line.is_waiting(number)
      and bag.size > 0
      and @line.customers[number - 1].person.ticket.allows_bag(bag)
  }
  // The tastes in the scraps come to exactly one slice for each customer who has had one.
  claim @stock.slices_tasted() == @line.tasters()
  // Nobody walks out while their parcel is being wrapped.
  claim if @chore is some(:wrapping(number)) { @line.is_waiting(number) }

// The earliest time at which any other food could be cut.
spec fn Shop.soonest_change_from(self, food: Food) -> Int {
  if @chore == :wiping {
    return @chore_began + Chore.wiping.ticks + Chore.clamping.ticks
  }

  if @slicer.residue == food { return @now + Chore.wiping.ticks + Chore.clamping.ticks }
  if @chore == :clamping { @chore_began + Chore.clamping.ticks } else { @now }
}

pub fn Shop.new(seed: Int, take arrivals: List<Arrival>) -> Shop {
  var shop = Shop { stock: Stock(seed), line: Line(), arrivals }
  shop.let_customers_in()
  shop
}

pub fn Shop.is_door_shut(self) -> Bool { @now >= closing_time }

pub fn Shop.is_anyone_due(self) -> Bool { @line.customers.size < @arrivals.size }

// Those who are inside when the door shuts can still be served.
pub fn Shop.is_over(self) -> Bool {
  @is_door_shut() and not @line.customers.any(customer => customer.is_waiting())
}

pub fn Shop.is_changing_food(self) -> Bool { @chore == :wiping or @chore == :clamping }

pub fn Shop.wrapping_for(self) -> Int? {
  if @chore is some(:wrapping(number)) { number } else { none }
}

// A parcel stays on the scale while it's being wrapped, and can't be changed.
pub fn Shop.is_scale_free(self) -> Bool { @wrapping_for() is none }

// A run that's keyed in during a change of food starts when that's done.
pub fn Shop.is_running(self) -> Bool { @slicer.slices_to_cut > 0 and not @is_changing_food() }

pub fn Shop.is_stalled(self) -> Bool {
  food = @slicer.food else return false
  @is_running() and @stock.tray_for(food, @slicer.thickness) is none
}

pub fn Shop.is_cutting(self) -> Bool { @is_running() and not @is_stalled() }

fn Shop.note(edit self, happening: Happening) { @log.push(Entry { at: @now, happening }) }

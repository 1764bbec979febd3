// One day behind the counter. The slicer and your hands work at the same time, and each does one
// thing at once. A move that isn't possible just now does nothing.
import ./clock { closing_time, seconds }
import ./day { Arrival }
import ./food { Food }
import ./line { Customer, Line }
import ./order { Fault, Order }
import ./piece { Slice }
import ./slicer { Run, Slicer, Thickness, thickest }
import ./stock { Stock, TrayNumber, fresh, tray_count }

part shop/bags

// How long a slice lasts on a tray.
pub const shelf_life = seconds(25)

// What your hands are busy with.
pub table Chore         | ticks: Int {
  wiping                | 40
  clamping              | 10
  wrapping(number: Int) | 25
}

pub type Happening =
  | arrived(number: Int)
  | bagged(number: Int)
  | bought(number: Int)
  | refused(number: Int, fault: Fault)
  | tasted(number: Int, food: Food)
  | walked_out(number: Int)
  | sliced
  | clamped
  | ran_out
  | dried_out

pub data Entry { at: Int, happening: Happening }

pub type Shop {
  pub readonly stock: Stock,
  pub readonly line: Line,
  pub readonly slicer: Slicer = Slicer {},
  pub readonly now: Int = 0,
  pub readonly chore: Chore? = none,
  pub readonly chore_began: Int = 0,
  pub readonly log: List<Entry> = [],
  arrivals: List<Arrival>,
}
  // From the moment that another food is chosen, the blade is either clean or being wiped.
  claim if @slicer.food is some(food) and @slicer.residue is some(residue) {
    residue == food or @chore == :wiping
  }
  // Judged by the slices alone, every change of food took at least five seconds: four to wipe the
  // blade, and one to clamp.
  claim every a: Slice {
    every b: Slice {
      if @stock.copies_of(a) > 0 and @stock.copies_of(b) > 0 and a.food != b.food {
        (a.cut_at - b.cut_at).abs() >= seconds(5)
      }
    }
  }
  // The next change will take that long too.
  claim @chore_began <= @now
  claim every slice: Slice {
    if @stock.copies_of(slice) > 0 {
      slice.cut_at <= @now and slice.cut_at + seconds(5) <= @soonest_change_from(slice.food)
    }
  }
  // There's always enough of each food for a slice at any setting of the dial.
  claim every id, piece in @stock.pieces {
    if @stock.is_open(id) { piece.remaining_layers() >= thickest }
  }
  // The slices that count as sold are the very ones in the customers' parcels.
  claim every slice: Slice { @stock.sold.count_of(slice) == @line.copies_bought(slice) }
  // Only someone who's waiting has a bag, and it holds a fitting parcel for one item of their two.
  claim every number, bag in @stock.bags {
    @line.is_waiting(number)
      and bag.size > 0
      and @line.customers[number - 1].person.ticket.allows_bag(bag)
  }
  // The tastes in the scraps come to exactly one slice for each customer who has had one.
  claim @stock.slices_tasted() == @line.tasters()
  // Nobody walks out while their parcel is being wrapped.
  claim if @chore is some(:wrapping(number)) { @line.is_waiting(number) }

// The earliest time at which any other food could be cut.
spec fn Shop.soonest_change_from(self, food: Food) -> Int {
  if @chore == :wiping {
    return @chore_began + Chore.wiping.ticks + Chore.clamping.ticks
  }

  if @slicer.residue == food { return @now + Chore.wiping.ticks + Chore.clamping.ticks }
  if @chore == :clamping { @chore_began + Chore.clamping.ticks } else { @now }
}

pub fn Shop.new(seed: Int, take arrivals: List<Arrival>) -> Shop {
  var shop = Shop { stock: Stock(seed), line: Line(), arrivals }
  shop.let_customers_in()
  shop
}

pub fn Shop.is_door_shut(self) -> Bool { @now >= closing_time }

pub fn Shop.is_anyone_due(self) -> Bool { @line.customers.size < @arrivals.size }

// Those who are inside when the door shuts can still be served.
pub fn Shop.is_over(self) -> Bool {
  @is_door_shut() and not @line.customers.any(customer => customer.is_waiting())
}

pub fn Shop.is_changing_food(self) -> Bool { @chore == :wiping or @chore == :clamping }

pub fn Shop.wrapping_for(self) -> Int? {
  if @chore is some(:wrapping(number)) { number } else { none }
}

// A run that's keyed in during a change of food starts when that's done.
pub fn Shop.is_running(self) -> Bool { @slicer.slices_to_cut > 0 and not @is_changing_food() }

pub fn Shop.is_stalled(self) -> Bool {
  food = @slicer.food else return false
  @is_running() and @stock.tray_for(food, @slicer.thickness) is none
}

pub fn Shop.is_cutting(self) -> Bool { @is_running() and not @is_stalled() }

pub fn Shop.can_clamp(self, food: Food) -> Bool {
  @slicer.food != food and @wrapping_for() is none and not @is_cutting()
}

// How long it would be, if this food were chosen now, until it could be cut.
pub fn Shop.ticks_to_change(self, food: Food) -> Int {
  wipe = if @chore == :wiping {
    @chore_began + Chore.wiping.ticks - @now
  } else if @slicer.needs_wipe_for(food) {
    Chore.wiping.ticks
  } else {
    0
  }

  wipe + Chore.clamping.ticks
}

pub fn Shop.clamp(edit self, food: Food) {
  if not @can_clamp(food) { return }
  @slicer = Slicer { food, residue: @slicer.residue, thickness: @slicer.thickness }
  if @chore == :wiping { return }
  @chore = if @slicer.needs_wipe_for(food) { :wiping } else { :clamping }
  @chore_began = @now
}

pub fn Shop.set_dial(edit self, thickness: Thickness) {
  if not @is_cutting() { @slicer.thickness = thickness }
}

// This replaces the run that's under way, so a count of 0 stops the slicer.
pub fn Shop.run(edit self, count: Run) {
  if @slicer.food is none { return }
  @slicer.slices_to_cut = count
  if count == 0 { @slicer.stroke = 0 }
}

// A parcel stays on the scale while it's being wrapped, and can't be changed.
pub fn Shop.is_scale_free(self) -> Bool { @wrapping_for() is none }

pub fn Shop.weigh_one(edit self, tray: TrayNumber) {
  if @is_scale_free() { @stock.weigh_one(tray) }
}

pub fn Shop.weigh_all(edit self, tray: TrayNumber) {
  if @is_scale_free() { @stock.weigh_all(tray) }
}

pub fn Shop.can_put_back(self) -> Bool {
  @is_scale_free() and @stock.tray_for_top_slice() is not none
}

pub fn Shop.put_back(edit self) {
  if @is_scale_free() { @stock.put_back() }
}

pub fn Shop.bin_scale(edit self) {
  if @is_scale_free() { @stock.scrap_scale(:binned) }
}

pub fn Shop.bin_tray(edit self, tray: TrayNumber) { @stock.scrap_tray(tray, :binned) }

// How long it is until the first of a tray's slices dries out.
pub fn Shop.ticks_until_dry(self, tray: TrayNumber) -> Int {
  spec slices = @stock.trays[tray]
  claim result >= 0
  claim result == 0 or every slice in slices { @now + result - slice.cut_at <= seconds(25) }
  claim slices.size == 0 or any slice in slices { @now + result - slice.cut_at >= seconds(25) }

  // A slice that comes back from the scale can be past its time already.
  oldest = @stock.trays[tray].map(slice => slice.cut_at).min() else @now
  max(0, oldest + shelf_life - @now)
}

// The unfilled item that you seem to be working on. Slices come off the top of the scale, so of two
// foods there, the lower one counts.
pub fn Shop.item_in_hand(self, customer: Customer) -> Order {
  claim customer.person.ticket.items.has(result)
  claim every slice in @bag_of(customer) { slice.food != result.food }

  items = @unfilled(customer)
  for slice in @stock.scale {
    if items.first_where(item => item.food == slice.food) is some(weighed) { return weighed }
  }

  items.first_where(item => item.food == @slicer.food) else items[0]
}

pub fn Shop.can_wrap(self, number: Int) -> Bool {
  @chore is none and not @stock.scale.is_empty() and @line.is_waiting(number)
}

pub fn Shop.wrap(edit self, number: Int) {
  if not @can_wrap(number) { return }
  @chore = :wrapping(number)
  @chore_began = @now
}

// A taste needs no free hands, but can't come out of a parcel that's being wrapped.
pub fn Shop.can_give_taste(self, number: Int) -> Bool {
  @is_scale_free() and not @stock.scale.is_empty() and @line.can_taste(number)
}

pub fn Shop.give_taste(edit self, number: Int) {
  if not @can_give_taste(number) { return }
  food = @stock.scale[@stock.scale.size - 1].food
  @stock.give_taste()
  @line.give_taste(number)
  @note(:tasted(number, food))
}

spec fn Shop.has_wrapped_for(self, number: Int, time: Int) -> Bool {
  @chore == :wrapping(number) and time >= @chore_began + 25
}

// Whether a parcel for this number is wrapped by that time, and fits an item that they still need.
spec fn Shop.supplies(self, number: Int, time: Int) -> Bool {
  if not @has_wrapped_for(number, time) { return false }
  customer = @line.customers[number - 1]
  customer.person.ticket.accepts(@stock.bag(number), @stock.scale)
}

// Whether it also completes their ticket.
spec fn Shop.sells_to(self, number: Int, time: Int) -> Bool {
  if not @has_wrapped_for(number, time) { return false }
  customer = @line.customers[number - 1]
  customer.person.ticket.is_filled_by(@stock.bag(number), @stock.scale)
}

// A bag is filled only by a first accepted parcel, with what was weighed. It then stays as it is,
// until its owner buys it, or walks out and all of it goes into the scraps.
spec fn Shop.has_kept_the_bags(self, earlier: Shop) -> Bool {
  every i, was in earlier.line.customers {
    is_bagging = earlier.supplies(was.number, @now) and not earlier.sells_to(was.number, @now)
    bag = if is_bagging { earlier.stock.scale[..] } else { earlier.stock.bag(was.number) }
    match @line.customers[i].status {
      :waiting => identical(@stock.bag(was.number), bag)
      :served(sale) => was.status is :served(_) or identical(sale.bag[..], bag)
      :walked_out => every slice in bag { @stock.has_scrapped(slice, :left_behind) }
    }
  }
}

// Someone is served exactly when a wrap completes their ticket, and gets their bag and what was
// weighed.
spec fn Shop.has_served_just_the_buyer(self, earlier: Shop) -> Bool {
  every i, was in earlier.line.customers {
    if earlier.sells_to(was.number, @now) {
      @line.customers[i].status is :served(sale)
        and sale.is_of(earlier.stock.bag(was.number), earlier.stock.scale)
    } else {
      was.status is :served(_) or @line.customers[i].status is not :served(_)
    }
  }
}

// A sale is the only thing that offends anyone, and then just those who were waiting ahead.
spec fn Shop.has_offended_just_those_ahead(self, earlier: Shop) -> Bool {
  every i, was in earlier.line.customers {
    if earlier.chore is some(:wrapping(buyer))
        and earlier.sells_to(buyer, @now)
        and was.status is :waiting
        and was.number < buyer {
      @line.customers[i].passed_over_by == was.passed_over_by + [buyer]
    } else {
      @line.customers[i].passed_over_by == was.passed_over_by
    }
  }
}

// With a run keyed in, a piece clamped and a tray to fill, the carriage moves, even during a wrap.
// On every eighth tick a slice falls, as thick as the dial says.
spec fn Shop.has_run_the_slicer(self, earlier: Shop) -> Bool {
  was = earlier.slicer
  food = was.food else return true
  if was.slices_to_cut == 0 or earlier.chore is some(:wiping | :clamping) { return true }
  if earlier.stock.tray_for(food, was.thickness) is none { return true }
  if was.stroke < 7 { return @slicer == Slicer { ..was, stroke: was.stroke + 1 } }
  any slice: Slice {
    @stock.copies_of(slice) > earlier.stock.copies_of(slice)
      and slice.food == food
      and slice.thickness == was.thickness
  }
}

// Your hands keep at a chore until it's done, with the scale left alone. A wipe leads on to
// clamping.
spec fn Shop.has_kept_at_the_chore(self, earlier: Shop) -> Bool {
  spent = @now - earlier.chore_began
  match earlier.chore {
    some(:wiping) if spent >= seconds(4) => @chore == :clamping
    some(:clamping) if spent >= seconds(1) => @chore is none
    some(:wrapping(_)) if spent >= 25 => @chore is none
    else => @chore == earlier.chore
      and @chore_began == earlier.chore_began
      and identical(@stock.scale, earlier.stock.scale)
  }
}

// A parcel that's wrapped and not accepted goes into the scraps, down to the last slice.
spec fn Shop.has_scrapped_any_refusal(self, earlier: Shop) -> Bool {
  number = earlier.wrapping_for() else return true
  @now < earlier.chore_began + 25
    or earlier.supplies(number, @now)
    or every slice in earlier.stock.scale { @stock.has_scrapped(slice, :refused) }
}

// Any new complaint is from whoever the parcel was wrapped for, and is true of it.
spec fn Shop.has_logged_only_fair_complaints(self, earlier: Shop) -> Bool {
  every entry in @log {
    if entry.happening is :refused(number, fault) and not earlier.log.has(entry) {
      earlier.chore == :wrapping(number)
        and earlier.line.customers[number - 1].person.ticket.is_fair_complaint(
          fault,
          earlier.stock.bag(number),
          earlier.stock.scale,
        )
    }
  }
}

spec fn Shop.has_logged_no_complaint(self, earlier: Shop) -> Bool {
  every entry in @log {
    entry.happening is not :refused(_, _) or earlier.log.has(entry)
  }
}

pub fn Shop.tick(edit self) {
  claim if old @is_over() { identical(self, old self) } else { @now == old @now + 1 }
  claim if @is_over() and not old @is_over() { @stock.is_bench_clear() }
  claim @is_over() or @has_run_the_slicer(old self)
  claim @is_over() or @has_kept_at_the_chore(old self)
  claim @line.carries_on(old @line)
  claim @has_kept_the_bags(old self)
  claim @has_served_just_the_buyer(old self)
  claim @has_offended_just_those_ahead(old self)
  claim @has_scrapped_any_refusal(old self)
  claim @has_logged_only_fair_complaints(old self)
  claim every i in old @line.customers.size..@line.customers.size {
    @line.customers[i].status is :waiting and @line.customers[i].passed_over_by.is_empty()
  }

  // Only a move gives anyone a taste.
  claim @line.has_same_tasters(old @line)

  // No slice is left on a tray past its time.
  claim old @is_over() or every tray in @stock.trays {
    every slice in tray { @now - slice.cut_at < seconds(25) }
  }

  // Waiting costs one tick of patience, and being passed over costs eight seconds more.
  claim every i, was in old @line.customers {
    slights = @line.customers[i].passed_over_by.size - was.passed_over_by.size
    has_waited = was.status is :waiting and @line.customers[i].status is not :served(_)
    @line.customers[i].patience_left == was.patience_left - Int(has_waited) - slights * seconds(8)
  }

  if @is_over() { return }
  @now += 1
  @run_slicer()
  @work_on_chore()
  @dry_slices()
  @keep_customers_waiting()
  @let_customers_in()
  if @is_over() { @clear_the_bench() }
}

fn Shop.note(edit self, happening: Happening) { @log.push(Entry { at: @now, happening }) }

fn Shop.run_slicer(edit self) {
  claim @has_run_the_slicer(old self)
  claim @has_logged_no_complaint(old self)
  claim identical(self, Shop { ..old self, stock: @stock, slicer: @slicer, log: @log })
  claim identical(@stock.scale, old @stock.scale)

  food = @slicer.food else return
  if @is_cutting() { @stroke(food) }
}

fn Shop.stroke(edit self, food: Food) {
  // The blade never moves through one food with another still on it.
  proved require @slicer.food == food and (@slicer.residue is none or @slicer.residue == food)
  proved require not @is_changing_food()
  claim @has_run_the_slicer(old self)

  if not @slicer.move_carriage() { return }
  @note(:sliced)
  @stock.cut(food, @slicer.thickness, @now)
  prove @has_run_the_slicer(old self)
  if @stock.open_piece(food).is_down_to_heel() {
    @stock.replace_piece(food, @now)
    @slicer = Slicer { residue: food, thickness: @slicer.thickness }
    @note(:ran_out)
  }
}

fn Shop.work_on_chore(edit self) {
  // The blade comes clean after four seconds of wiping, and not before.
  spec is_wiped = old @chore == :wiping and old @now >= old @chore_began + seconds(4)
  claim if is_wiped { @slicer.residue is none } else { @slicer.residue == old @slicer.residue }

  claim @has_kept_at_the_chore(old self)
  claim @slicer == Slicer { ..old @slicer, residue: @slicer.residue }
  claim @stock.has_same_slices(old @stock)
  claim @now == old @now and @line.carries_on(old @line)
  claim @line.customers.size == old @line.customers.size
  claim @line.has_same_tasters(old @line)
  claim @has_kept_the_bags(old self)
  claim @has_served_just_the_buyer(old self)
  claim @has_offended_just_those_ahead(old self)
  claim @has_scrapped_any_refusal(old self)
  claim @has_logged_only_fair_complaints(old self)
  claim every i, was in old @line.customers {
    slights = @line.customers[i].passed_over_by.size - was.passed_over_by.size
    @line.customers[i].patience_left == was.patience_left - slights * seconds(8)
  }

  chore = @chore else return
  if @now < @chore_began + chore.ticks { return }
  if chore == :wiping { @slicer.residue = none }
  @chore = none
  @chore_began = @now
  match chore {
    :wiping => @chore = :clamping
    :clamping => @note(:clamped)
    :wrapping(number) => @hand_over(number)
  }
}

fn Shop.dry_slices(edit self) {
  // The trays lose just the slices that were cut 25 seconds ago or more.
  claim every i, slices in @stock.trays {
    identical(slices[..], fresh((old @stock.trays)[i], @now - seconds(25)))
  }

  claim @stock.has_same_slices(old @stock)
  claim identical(self, Shop { ..old self, stock: @stock, log: @log })

  scraps_before = @stock.scraps.size
  @stock.scrap_dried(@now - shelf_life)
  if @stock.scraps.size > scraps_before { @note(:dried_out) }
}

fn Shop.let_customers_in(edit self) {
  claim @has_logged_no_complaint(old self)
  claim identical(self, Shop { ..old self, line: @line, log: @log })
  claim @line.customers.size >= old @line.customers.size
  claim @line.has_same_tasters(old @line)
  claim every i, was in old @line.customers { identical(@line.customers[i], was) }
  claim every i in old @line.customers.size..@line.customers.size {
    @line.customers[i].status is :waiting and @line.customers[i].passed_over_by.is_empty()
  }

  while @arrivals.get(@line.customers.size) is some(arrival) and arrival.at <= @now {
    number = @line.join(arrival.person)
    @note(:arrived(number))
  }
}

fn Shop.clear_the_bench(edit self) {
  proved require @stock.bags.size == 0
  claim @stock.is_bench_clear() and @stock.only_scrapped_as(:unsold, old @stock)
  claim identical(self, Shop { ..old self, stock: @stock, slicer: @slicer })

  @run(0)
  @stock.scrap_scale(:unsold)
  for tray in 0..tray_count { @stock.scrap_tray(tray, :unsold) }
}

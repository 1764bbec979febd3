// The player's moves. One that isn't possible just now does nothing. move.stet has their claims.
part of shop

pub fn Shop.can_clamp(self, food: Food) -> Bool {
  @slicer.food != food and @wrapping_for() is none and not @is_cutting()
}

pub fn Shop.clamp(edit self, food: Food) {
  if not @can_clamp(food) { return }
  @slicer = Slicer { food, residue: @slicer.residue, thickness: @slicer.thickness }
  if @chore == :wiping { return }
  @chore = if @slicer.needs_wipe_for(food) { :wiping } else { :clamping }
  @chore_began = @now
}

pub fn Shop.set_dial(edit self, thickness: Thickness) {
  if not @is_cutting() { @slicer.thickness = thickness }
}

// This replaces the run that's under way, so a count of 0 stops the slicer.
pub fn Shop.run(edit self, count: Run) {
  if @slicer.food is none { return }
  @slicer.slices_to_cut = count
  if count == 0 { @slicer.stroke = 0 }
}

pub fn Shop.weigh_one(edit self, tray: TrayNumber) {
  if @is_scale_free() { @stock.weigh_one(tray) }
}

pub fn Shop.weigh_all(edit self, tray: TrayNumber) {
  if @is_scale_free() { @stock.weigh_all(tray) }
}

pub fn Shop.can_put_back(self) -> Bool {
  @is_scale_free() and @stock.tray_for_top_slice() is not none
}

pub fn Shop.put_back(edit self) {
  if @is_scale_free() { @stock.put_back() }
}

pub fn Shop.bin_scale(edit self) {
  if @is_scale_free() { @stock.scrap_scale(:binned) }
}

pub fn Shop.bin_tray(edit self, tray: TrayNumber) { @stock.scrap_tray(tray, :binned) }

pub fn Shop.can_wrap(self, number: Int) -> Bool {
  @chore is none and not @stock.scale.is_empty() and @line.is_waiting(number)
}

pub fn Shop.wrap(edit self, number: Int) {
  if not @can_wrap(number) { return }
  @chore = :wrapping(number)
  @chore_began = @now
}

// A taste needs no free hands, but can't come out of a parcel that's being wrapped.
pub fn Shop.can_give_taste(self, number: Int) -> Bool {
  @is_scale_free() and not @stock.scale.is_empty() and @line.can_taste(number)
}

pub fn Shop.give_taste(edit self, number: Int) {
  if not @can_give_taste(number) { return }
  food = @stock.scale[@stock.scale.size - 1].food
  @stock.give_taste()
  @line.give_taste(number)
  @note(:tasted(number, food))
}

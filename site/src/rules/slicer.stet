// The machine itself. It counts strokes, and the shop turns each one into a slice.
import ./food { Food }

// The dial's ends, in layers.
pub const thinnest = 2
pub const thickest = 12

pub const longest_run = 12
pub const ticks_per_stroke = 8

pub type Thickness = Int where thinnest <= it <= thickest
pub type Run = Int where 0 <= it <= longest_run
pub type Stroke = Int where 0 <= it < ticks_per_stroke

// `residue` is the food that's smeared on the blade.
pub data Slicer {
  food: Food? = none,
  residue: Food? = none,
  thickness: Thickness = 4,
  slices_to_cut: Run = 0,
  stroke: Stroke = 0,
}

pub fn Slicer.needs_wipe_for(self, food: Food) -> Bool { @residue is some(other) and other != food }

// Moves the carriage on by a tick, and returns whether a slice falls.
pub fn Slicer.move_carriage(edit self) -> Bool {
  require @slices_to_cut > 0

  // Each slice smears the blade with its food.
  claim @residue == if result { @food } else { old @residue }
  claim result == (old @stroke == 7) and @stroke == (old @stroke + 1) % 8
  claim @slices_to_cut == old @slices_to_cut - Int(result)
  claim @food == old @food and @thickness == old @thickness

  @stroke = (@stroke + 1) % ticks_per_stroke
  if @stroke > 0 { return false }
  @slices_to_cut -= 1
  @residue = @food
  true
}

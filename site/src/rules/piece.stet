// A piece is weighed once, as a row of layers of whole grams. A slice is a run of those layers, so
// cutting never has anything to round.
import random { Rng }
import ./food { Food }
import ./shape { Shape }

// Every thickness is counted in layers.
pub const layers_per_millimeter = 2

// The clamp can't hold fewer layers than this, so they're left over as the heel.
const shortest_grip = 14

pub data Slice { piece_id: Int, food: Food, thickness: Int, grams: Int, depth: F64, cut_at: Int }
  where grams >= 0

pub fn weigh(slices: [Slice]) -> Int {
  claim result >= 0

  slices.sum(slice => slice.grams)
}

pub fn millimeters(layers: Int) -> F64 { F64(layers) / F64(layers_per_millimeter) }

pub type Piece {
  pub readonly shape: Shape,
  pub readonly starting_grams: Int,
  pub readonly remaining_grams: Int,
  layers: List<Int>,
  layers_cut: Int,
}
  claim 0 <= @layers_cut <= @layers.size
  claim every grams in @layers { grams >= 1 }
  claim @starting_grams == @layers.sum() and @remaining_grams == @layers[@layers_cut..].sum()

pub fn Piece.new(take shape: Shape) -> Piece {
  claim result.remaining_grams == result.starting_grams
  claim identical(result.shape, shape)
  claim result.remaining_layers() == shape.length * layers_per_millimeter

  // What's rounded off one layer is carried into the next, so thick slices stay true to the shape.
  var layers = List<Int>(), carried = 0.0
  for layer in 0..shape.length * layers_per_millimeter {
    exact = carried + shape.grams_per_millimeter(millimeters(layer)) * millimeters(1)
    grams = max(1, exact.round().to_int() else panic("a layer has no weight"))
    carried = exact - F64(grams)
    layers.push(grams)
  }

  Piece {
    shape,
    starting_grams: layers.sum(),
    remaining_grams: layers.sum(),
    layers,
    layers_cut: 0,
  }
}

// Draws shapes until one is fit for the case, which is nearly always the first.
pub fn Piece.generate(food: Food, edit rng: Rng) -> Piece {
  claim result.shape.food == food and result.remaining_layers() >= 180
  claim result.remaining_grams == result.starting_grams

  loop {
    piece = Piece(Shape.generate(food, edit rng))
    if piece.has_varied_slices() and piece.is_stout_enough() { return piece }
  }
}

// A slight taper can be lost in the rounding, or canceled by holes that dwindle along with it.
fn Piece.has_varied_slices(self) -> Bool {
  thickness = 4 * layers_per_millimeter
  var weights = List<Int>()
  for start in 0..=@layers.size - shortest_grip by thickness {
    weights.push(@layers[start..start + thickness].sum())
  }

  Set.of(weights).size * 2 > weights.size
}

// Saturday's item of four slices needs 74 g, and the dial stops at 6 mm.
fn Piece.is_stout_enough(self) -> Bool {
  stretch = 4 * 6 * layers_per_millimeter
  for start in 0..=@layers.size - stretch {
    if @layers[start..start + stretch].sum() < 74 { return false }
  }

  true
}

pub fn Piece.remaining_layers(self) -> Int { @layers.size - @layers_cut }

pub fn Piece.is_down_to_heel(self) -> Bool { @remaining_layers() < shortest_grip }

// How far into the shape the blade has come.
pub fn Piece.depth(self) -> F64 { millimeters(@layers_cut) }

pub fn Piece.next_slice_grams(self, thickness: Size) -> Int {
  @layers[@layers_cut..@layers_cut + min(thickness, @remaining_layers())].sum()
}

// Returns the weight that came off.
pub fn Piece.cut(edit self, thickness: Size) -> Int {
  claim result == old @next_slice_grams(thickness)
  claim result + @remaining_grams == old @remaining_grams
  claim result >= 0 and @remaining_grams >= 0
  claim @starting_grams == old @starting_grams and identical(@shape, old @shape)
  claim @remaining_layers() == max(0, old @remaining_layers() - thickness)

  grams = @next_slice_grams(thickness)
  @layers_cut += min(thickness, @remaining_layers())
  @remaining_grams -= grams
  grams
}

// The generated form of a piece. Its weights and its pictures both come from here, so a slice that
// looks small, fatty or full of holes is light on the scale too.
import math { pi, tau }
import random { Rng }
import ./food { Food }

// Grams in a cubic millimeter.
const lean_density = 0.00108
const fat_density = 0.0009

// A seam of fat, or a hole in a cheese, where the blade crosses it. The cut face runs from -1 to 1
// both ways.
pub data Patch { x: F64, y: F64, radius_x: F64, radius_y: F64, tilt: F64 = 0.0 }

// A patch that's largest at `depth`, and dwindles to nothing `reach` millimeters to either side.
data Seam { patch: Patch, depth: F64, reach: F64 }

// Lengths are in millimeters, and a depth is measured from the end that's cut first.
pub type Shape {
  pub readonly food: Food,
  pub readonly length: Int,
  pub readonly width: F64,
  pub readonly height: F64,

  // An angle that sets where this piece's lumps and ripples fall.
  pub readonly grain: F64,
  widest_at: F64,
  nose_girth: F64,
  tail_girth: F64,
  seams: List<Seam>,
}
  claim 90 <= @length <= 115

table usual_face(food: Food) -> (F64, F64) {
  :ham    => (138.0, 124.0)
  :bacon  => (160.0, 66.0)
  :cheese => (112.0, 106.0)
}

// The exponent of the superellipse that outlines a face, where 2 is an oval and more is squarer.
pub table squareness(food: Food) -> F64 {
  :ham    => 2.1
  :bacon  => 5.0
  :cheese => 7.0
}

fn between(edit rng: Rng, low: F64, high: F64) -> F64 { low + (high - low) * rng.float() }

pub fn Shape.generate(food: Food, edit rng: Rng) -> Shape {
  claim result.food == food

  (width, height) = usual_face(food)
  length = 90 + rng.below(26)
  Shape {
    food,
    length,
    width: width * between(edit rng, 0.92, 1.06),
    height: height * between(edit rng, 0.92, 1.06),
    grain: between(edit rng, 0.0, tau),
    widest_at: F64(length) * (if food == :ham { between(edit rng, 0.2, 0.35) } else { 0.05 }),
    nose_girth: if food == :ham { between(edit rng, 0.74, 0.86) } else { 0.98 },
    tail_girth: between(edit rng, 0.54, 0.64),
    seams: generate_seams(food, F64(length), edit rng),
  }
}

fn generate_seams(food: Food, length: F64, edit rng: Rng) -> List<Seam> {
  match food {
    :ham => List.filled_by(16 + rng.below(10), _ => marbling(length, edit rng))
    :bacon => List.filled_by(4, row => streak(row, length, edit rng))
    :cheese => List.filled_by(44 + rng.below(20), _ => hole(length, edit rng))
  }
}

fn marbling(length: F64, edit rng: Rng) -> Seam {
  angle = between(edit rng, 0.0, tau)
  distance = between(edit rng, 0.25, 0.78)
  patch = Patch {
    x: distance * angle.cos(),
    y: distance * angle.sin(),
    radius_x: between(edit rng, 0.14, 0.42),
    radius_y: between(edit rng, 0.012, 0.04),
    tilt: angle + between(edit rng, 0.6, 2.2),
  }

  Seam { patch, depth: between(edit rng, 0.0, length), reach: between(edit rng, 25.0, 60.0) }
}

fn streak(row: Int, length: F64, edit rng: Rng) -> Seam {
  patch = Patch {
    x: between(edit rng, -0.35, 0.35),
    y: -0.72 + 0.42 * F64(row) + between(edit rng, -0.06, 0.06),
    radius_x: between(edit rng, 0.8, 1.3),
    radius_y: between(edit rng, 0.07, 0.15),
    tilt: between(edit rng, -0.12, 0.12),
  }

  Seam { patch, depth: between(edit rng, 0.0, length), reach: length }
}

fn hole(length: F64, edit rng: Rng) -> Seam {
  radius = between(edit rng, 0.07, 0.19)
  patch = Patch {
    x: between(edit rng, -0.72, 0.72),
    y: between(edit rng, -0.72, 0.72),
    radius_x: radius,
    radius_y: radius,
  }

  Seam { patch, depth: between(edit rng, -6.0, length), reach: radius * 60.0 }
}

// The width and height of the face at this depth, as a share of the piece's own.
pub fn Shape.girth(self, depth: F64) -> F64 {
  ripple = if @food == :cheese { 0.0 } else { 0.012 * (depth / 5.0 + @grain).sin() }
  if depth < @widest_at {
    return ripple + 1.0 - (1.0 - @nose_girth) * (1.0 - depth / @widest_at).powi(2)
  }

  // A ham has a shoulder and a shank, bacon sags a little, and a cheese is a straight wedge.
  along = (depth - @widest_at) / (F64(@length) - @widest_at)
  taper = match @food {
    :ham => along - 0.08 * (along * tau).sin()
    :bacon => along + 0.06 * (along * pi).sin()
    :cheese => along
  }

  ripple + 1.0 - (1.0 - @tail_girth) * taper
}

pub fn Shape.patches(self, depth: F64) -> List<Patch> {
  @seams.filter_map(seam => seam.patch_at(depth))
}

fn Seam.patch_at(self, depth: F64) -> Patch? {
  offset = (depth - @depth) / @reach
  if offset.abs() >= 1.0 { return none }
  size = (1.0 - offset * offset).sqrt()
  Patch { ..@patch, radius_x: @patch.radius_x * size, radius_y: @patch.radius_y * size }
}

pub fn Shape.grams_per_millimeter(self, depth: F64) -> F64 {
  // This is within 2% of a superellipse's area, for the exponents that are used here.
  face_area = 4.0 - (4.0 - pi) * (2.0 / squareness(@food)).pow(1.6)
  patch_area = @patches(depth).sum(patch => pi * patch.radius_x * patch.radius_y)
  patch_density = if @food == :cheese { 0.0 } else { fat_density }
  square_millimeters = @width * @height / 4.0 * @girth(depth).powi(2)
  square_millimeters * ((face_area - patch_area) * lean_density + patch_area * patch_density)
}

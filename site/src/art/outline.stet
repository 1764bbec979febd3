// SVG paths for a cut face, in millimeters from its middle, as it is at the piece's widest.
import math { tau }
import ../rules/shape { Patch, Shape, squareness }

// Fat and holes stop this far out, which leaves a rim.
pub const inside_rind = 0.9

pub fn face(shape: Shape, size: F64) -> Text {
  closed_path(56, angle => {
    reach = size / distance_out(shape, angle.cos(), angle.sin())
    place(shape, reach * angle.cos(), reach * angle.sin())
  })
}

pub fn pattern(shape: Shape, depth: F64) -> Text {
  shape.patches(depth).map(patch => patch_path(shape, patch)).join("")
}

fn patch_path(shape: Shape, patch: Patch) -> Text {
  closed_path(if shape.food == :bacon { 44 } else { 18 }, angle => {
    (along, across) = (patch.radius_x * angle.cos(), patch.radius_y * angle.sin())
    bent = across + (if shape.food == :ham { 0.9 * along * along } else { 0.0 })
    x = patch.x + along * patch.tilt.cos() - bent * patch.tilt.sin()
    y = patch.y + along * patch.tilt.sin() + bent * patch.tilt.cos()
    squeeze = max(1.0, distance_out(shape, x, y) / inside_rind)
    place(shape, x / squeeze, y / squeeze)
  })
}

// This is 0 in the middle of the face and 1 on its edge.
fn distance_out(shape: Shape, x: F64, y: F64) -> F64 {
  power = squareness(shape.food)
  (x.abs().pow(power) + y.abs().pow(power)).pow(1.0 / power)
}

// Stretches a point to the piece's size. Meat is also sheared into waves, which keeps its area.
fn place(shape: Shape, x: F64, y: F64) -> (F64, F64) {
  (sway, wave) = match shape.food {
    :ham => (0.05 * (2.6 * y + shape.grain).sin(), 0.035 * (3.0 * x + 2.0 * shape.grain).sin())
    :bacon => (0.02 * (3.0 * y + shape.grain).sin(), 0.1 * (4.5 * x + shape.grain).sin())
    :cheese => (0.0, 0.0)
  }

  ((x + sway) * shape.width / 2.0, (y + wave) * shape.height / 2.0)
}

fn closed_path(corners: Size, point_at: fn(F64) -> (F64, F64)) -> Text {
  points = List.filled_by(corners, corner => point_at(tau * F64(corner) / F64(corners)))
  "M{points.map(((x, y)) => "{x.to_fixed(1)} {y.to_fixed(1)}").join(" ")}Z"
}

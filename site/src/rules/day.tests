import ./piece { Piece, Slice }
import ./samples { slices }
import ./shape { Shape }
import ./slicer { thickest, thinnest }

test "everyone comes while the door is open, and someone is there at the start" (
  day: Day,
  seed: u32,
) {
  times = day.arrivals(seed).map(arrival => arrival.at)
  expect times.size == day.customers and times == times.sorted()
  expect times[0] == 0 and times.all(at => at < closing_time)
}

test "a seed repeats its day, and another seed doesn't" {
  expect Day.friday.arrivals(1) == Day.friday.arrivals(1)
  expect Day.friday.arrivals(1) != Day.friday.arrivals(2)
}

// Cuts `switch_after` slices at one setting and the rest at another, going on to a fresh piece if
// this one runs out.
fn fills(order: Order, start: Piece, settings: (Size, Size), switch_after: Int) -> Bool {
  var piece = copy start, parcel = List<Slice>()
  for index in 0..40 {
    if piece.is_down_to_heel() { piece = Piece(start.shape) }
    layers = if index < switch_after { settings.0 } else { settings.1 }
    parcel.append(slices(order.food, layers, [piece.cut(layers)]))
    if order.fault(parcel) is none { return true }
  }

  false
}

fn can_fill(order: Order, piece: Piece) -> Bool {
  for switch_after in 0..6 {
    for first in thinnest..=thickest {
      for second in thinnest..=thickest {
        if fills(order, piece, (first, second), switch_after) { return true }
      }
    }
  }

  false
}

test "Saturday's fussy orders can be filled from anywhere along a piece" {
  seed = each(0..20)
  var rng = random.new(seed)
  for arrival in Day.saturday.arrivals(seed) {
    var piece = Piece(Shape.generate(arrival.person.order.food, edit rng))
    while not piece.is_down_to_heel() {
      expect can_fill(arrival.person.order, piece)
      _ = piece.cut(12)
    }
  }
}

// Works out how to set the dial for an item, as a player who knew every weight could.
import ../rules/item { Item }
import ../rules/piece { Piece, Slice }
import ../rules/slicer { Thickness, thickest, thinnest }
import ./samples { slices }

// The thickness of each slice in a run that fills the item with none to spare. The dial is turned
// at most once, and `next` takes over if the piece runs out.
pub fn cuts_for(item: Item, piece: Piece, next: Piece) -> List<Thickness>? {
  for turn_after in 0..6 {
    for first in reverse thinnest..=thickest {
      for second in reverse thinnest..=thickest {
        if (first == second) != (turn_after == 0) { continue }
        if not allows(item, first) or not allows(item, second) { continue }
        if try_run(item, piece, next, (first, second), turn_after) is some(cuts) { return cuts }
      }
    }
  }

  none
}

fn allows(item: Item, thickness: Thickness) -> Bool {
  item.tolerance(:thickness)?.allows(thickness) else true
}

fn try_run(
  item: Item,
  start: Piece,
  next: Piece,
  settings: (Thickness, Thickness),
  turn_after: Int,
) -> List<Thickness>? {
  var piece = copy start, parcel = List<Slice>(), cuts = List<Thickness>()
  while item.fault(parcel) is some(fault) {
    if fault is :over(_) { return none }
    if piece.is_down_to_heel() { piece = copy next }
    layers = if cuts.size < turn_after { settings.0 } else { settings.1 }
    parcel.append(slices(item.food, layers, [piece.cut(layers)]))
    cuts.push(layers)
  }

  cuts
}

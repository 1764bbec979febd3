// A sentence about what to do next, so that the game can be learned by playing it.
import ./rules/line { Customer }
import ./rules/shop { Shop }
import ./words

pub fn advice(shop: Shop, serving: Customer?) -> Text {
  if shop.is_over() { return "That's everyone." }
  if shop.is_stalled() {
    return "Every tray is taken. Weigh or scrap one, and the slicer will go on."
  }

  if shop.slicer.food is none and shop.slicer.residue is some(food) {
    return "The {food.name} is down to its heel. There's a fresh piece in the case."
  }

  if not shop.is_scale_free() {
    return "The slicer can cut for the next ticket while you wrap."
  }

  customer = serving else return "Catch your breath."
  about_parcel(shop, customer) else about_slicing(shop, customer)
}

// This is none when all that the parcel lacks is more slices.
fn about_parcel(shop: Shop, customer: Customer) -> Text? {
  (order, parcel) = (customer.person.order, shop.stock.scale)
  fault = order.fault(parcel) else return "That fits No. {customer.number}'s ticket. Wrap it."
  is_full = order.tolerance(:count) is some(count) and parcel.size >= count.high
  match fault {
    :under(:weight) if is_full => "Too light. Swap a slice for a thicker one."
    :empty | :under(:weight) | :under(:count) => none
    else =>
      "{words.complaint(fault)} for No. {customer.number}. Put some back, or click another ticket."
  }
}

fn about_slicing(shop: Shop, customer: Customer) -> Text {
  (order, who) = (customer.person.order, "No. {customer.number}")
  for index, tray in shop.stock.trays {
    if tray.any(slice => order.can_use(slice.food, slice.thickness)) {
      return "Weigh slices from tray {index + 1} until they fit {who}'s ticket."
    }
  }

  if shop.slicer.slices_to_cut > 0 {
    return "The slicer stops by itself. Look along the line for more of the same."
  }

  if shop.slicer.food != order.food {
    return "{who} wants {order.food.name}. Click it in the case to clamp it."
  }

  if order.tolerance(:thickness) is some(cut) and not cut.allows(shop.slicer.thickness) {
    return "Set the dial to {words.tolerance(cut)} for {who}."
  }

  if order.tolerance(:weight) is some(weight) {
    next = shop.stock.open_piece(order.food).next_slice_grams(shop.slicer.thickness)
    return "How many slices of about {next} g will bring the scale to {words.tolerance(weight)}? Press that number."
  }

  "Press the number of slices that {who} still needs."
}

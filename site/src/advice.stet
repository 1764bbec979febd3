// A sentence about what to do next, so that the game can be learned by playing it.
import ./rules/forecast { next_slice, slices_needed }
import ./rules/line { Customer }
import ./rules/order { Fault, Order }
import ./rules/piece { Slice }
import ./rules/shop { Shop }
import ./rules/slicer { longest_run }
import ./words

const wait_for_hands = "Wait until your hands are free."

pub fn advice(shop: Shop, serving: Customer?) -> Text {
  if shop.is_over() { return "That's everyone." }
  if serving is some(lit) and shop.is_scale_free() and shop.refusal(lit) is none {
    next = if shop.can_wrap(lit.number) { "Wrap it." } else { wait_for_hands }
    return "That fits No. {lit.number}'s ticket. {next}"
  }

  if shop.is_stalled() {
    remedy = if shop.is_scale_free() { "Weigh or scrap" } else { "Scrap" }
    return "Every tray is taken. {remedy} one, and the slicer will go on."
  }

  if shop.slicer.food is none and shop.slicer.residue is some(food) {
    next = if shop.can_clamp(food) { "There's a fresh piece in the case." } else { wait_for_hands }
    return "The {food.name} is down to its heel. {next}"
  }

  if not shop.is_scale_free() {
    return "The slicer can cut for the next ticket while you wrap."
  }

  customer = serving else return "Catch your breath."
  about_parcel(shop, customer) else about_slicing(shop, customer)
}

// What's wrong with the parcel, or none if there's nothing that more slices can't put right.
fn about_parcel(shop: Shop, customer: Customer) -> Text? {
  (order, parcel) = (shop.item_in_hand(customer), shop.stock.scale)
  refusal = try shop.refusal(customer)
  is_about_food = refusal is :wrong_food | :mixed_foods | :already_bagged
  fault = if is_about_food { refusal } else { try lasting_fault(order, parcel) }
  complaint = "{words.complaint(fault)} for No. {customer.number}."
  if not shop.can_put_back() {
    return "{complaint} Free a tray or scrap what's on the scale."
  }

  if fault == :under(:weight) { return "Too light. Swap a slice for a thicker one." }
  if shop.line.waiting().size == 1 { return "{complaint} Put some back." }
  "{complaint} Put some back, or click another ticket."
}

// A fault that more slices can't put right. It needn't be the first that the customer would name.
fn lasting_fault(order: Order, parcel: [Slice]) -> Fault? {
  if order.fault(parcel) == :wrong_food { return :wrong_food }
  has_room = order.tolerance(:count).map(count => parcel.size < count.high) else true
  faults = order.tolerances.filter_map(tolerance => tolerance.fault(parcel))
  faults.first_where(fault => not (has_room and fault is :under(:weight) | :under(:count)))
}

// Whether weighing this tray from the top finishes the parcel, or at least goes toward it.
fn is_worth_weighing(order: Order, parcel: [Slice], tray: [Slice]) -> Bool {
  var heap: List<Slice> = copy parcel
  for slice in reverse tray {
    heap.push(slice)
    if order.fault(heap) is none { return true }
  }

  not tray.is_empty() and lasting_fault(order, heap) is none
}

fn about_slicing(shop: Shop, customer: Customer) -> Text {
  (order, who) = (shop.item_in_hand(customer), "No. {customer.number}")
  parcel = shop.stock.scale
  for index, tray in shop.stock.trays {
    if is_worth_weighing(order, parcel, tray) {
      return "Weigh slices from tray {index + 1} until they fit {who}'s ticket."
    }
  }

  if shop.slicer.slices_to_cut > 0 {
    return "The slicer stops by itself. Look along the line for more of the same."
  }

  if shop.slicer.food != order.food {
    return "{who} wants {order.food.name}. Click it in the case to clamp it."
  }

  if order.tolerance(:thickness) is some(cut) and not cut.allows(shop.slicer.thickness) {
    return "Set the dial to {words.tolerance(cut)} for {who}."
  }

  next = next_slice(shop, order.food)
  about = "about {next.grams} g"
  fewest = slices_needed(order, parcel, next) else {
    return if parcel.is_empty() {
      "Slices of {about} won't fit {who}'s ticket. Turn the dial, or mix two thicknesses."
    } else {
      remedy = if shop.can_put_back() { "swap a slice" } else { "free a tray" }
      "More slices of {about} won't fit {who}'s ticket. Turn the dial, or {remedy}."
    }
  }

  weight = order.tolerance(:weight) else return "Press the number of slices that {who} still needs."

  goal = "bring the scale to {words.tolerance(weight)}"
  if fewest > longest_run {
    return "Slices are {about}. Press {longest_run}, and more will be needed to {goal}."
  }

  "How many slices of {about} will {goal}? Press that number."
}

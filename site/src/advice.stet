// A sentence about what to do next, so that the game can be learned by playing it. Each `about_`
// function covers one thing, and returns none if that needs no advice.
import ./rules/forecast { next_slice, slices_needed }
import ./rules/item { Fault, Item }
import ./rules/line { Customer }
import ./rules/piece { Slice }
import ./rules/shop { Shop }
import ./rules/slicer { longest_run }
import ./words

const wait_for_hands = "Wait until your hands are free."

// The first that applies is said, so this order is one of README.md's rules. A parcel that fits
// comes before a slicer that has stopped, since weighing more to free a tray could spoil it. A wrap
// comes before the item, since the scale and the case are locked until it ends.
pub fn advice(shop: Shop, recipient: Customer?) -> Text {
  if shop.is_over() { return "That's everyone." }
  about_fitting_parcel(shop, recipient)
    else about_stall(shop)
    else about_heel(shop)
    else about_wrap(shop)
    else next_step(shop, recipient else return "Catch your breath.")
}

// This order is a rule too. It uses what has been cut, or is being cut, before it asks for more.
fn next_step(shop: Shop, recipient: Customer) -> Text {
  (item, who) = (shop.item_in_hand(recipient), "No. {recipient.number}")
  about_spoiled_parcel(shop, recipient, item, who)
    else about_trays(shop, item, who)
    else about_run(shop)
    else about_clamp(shop, item, who)
    else about_dial(shop, item, who)
    else what_to_cut(shop, item, who)
}

fn about_fitting_parcel(shop: Shop, recipient: Customer?) -> Text? {
  if not shop.is_scale_free() or shop.refusal(try recipient) is not none { return none }
  number = try recipient?.number
  next = if shop.can_wrap(number) { "Wrap it." } else { wait_for_hands }
  "That fits No. {number}'s ticket. {next}"
}

fn about_stall(shop: Shop) -> Text? {
  if not shop.is_stalled() { return none }
  remedy = if shop.is_scale_free() { "Weigh or scrap" } else { "Scrap" }
  "Every tray is taken. {remedy} one, and the slicer will go on."
}

// Only a piece that has run out leaves the clamp empty and the blade dirty.
fn about_heel(shop: Shop) -> Text? {
  if shop.slicer.food is not none { return none }
  food = try shop.slicer.residue
  next = if shop.can_clamp(food) { "There's a fresh piece in the case." } else { wait_for_hands }
  "The {food.name} is down to its heel. {next}"
}

fn about_wrap(shop: Shop) -> Text? {
  if shop.is_scale_free() { none } else { "The slicer can cut for the next ticket while you wrap." }
}

fn about_spoiled_parcel(shop: Shop, recipient: Customer, item: Item, who: Str) -> Text? {
  refusal = try shop.refusal(recipient)
  fault = match refusal {
    // Only the whole ticket can tell these apart, and no added slice puts them right.
    :wrong_food | :mixed_foods | :already_bagged => refusal

    // A customer names just one fault, and "too light" could hide a slice that's too thick.
    :empty | :under(_) | :over(_) => try lasting_fault(item, shop.stock.scale)
  }

  way_out(shop, :spoiled(fault), who)
}

// A fault that more slices can't put right.
fn lasting_fault(item: Item, parcel: [Slice]) -> Fault? {
  if item.fault(parcel) == :wrong_food { return :wrong_food }
  has_room = item.tolerance(:count).map(count => parcel.size < count.high) else true
  faults = item.tolerances.filter_map(tolerance => tolerance.fault(parcel))
  faults.first_where(fault => not (has_room and fault is :under(:weight) | :under(:count)))
}

fn about_trays(shop: Shop, item: Item, who: Str) -> Text? {
  index = try shop.stock.trays.find_where(tray => is_worth_weighing(item, shop.stock.scale, tray))
  "Weigh slices from tray {index + 1} until they fit {who}'s ticket."
}

// Whether weighing this tray from the top finishes the parcel, or at least goes toward it.
fn is_worth_weighing(item: Item, parcel: [Slice], tray: [Slice]) -> Bool {
  var heap: List<Slice> = copy parcel
  for slice in reverse tray {
    heap.push(slice)
    if item.fault(heap) is none { return true }
  }

  not tray.is_empty() and lasting_fault(item, heap) is none
}

fn about_run(shop: Shop) -> Text? {
  if shop.slicer.slices_to_cut == 0 { return none }
  "The slicer stops by itself. Look along the line for more of the same."
}

fn about_clamp(shop: Shop, item: Item, who: Str) -> Text? {
  if shop.slicer.food == item.food { return none }
  "{who} wants {item.food.name}. Click it in the case to clamp it."
}

fn about_dial(shop: Shop, item: Item, who: Str) -> Text? {
  cut = try item.tolerance(:thickness)
  if cut.allows(shop.slicer.thickness) { return none }
  "Set the dial to {words.tolerance(cut)} for {who}."
}

// What to press on the keypad, or why no number would do.
fn what_to_cut(shop: Shop, item: Item, who: Str) -> Text {
  (parcel, next) = (shop.stock.scale, next_slice(shop, item.food))
  about = "about {next.grams} g"
  fewest = slices_needed(item, parcel, next) else {
    if not parcel.is_empty() { return way_out(shop, :no_count_fits(next.grams), who) }
    return "Slices of {about} won't fit {who}'s ticket. Turn the dial, or mix two thicknesses."
  }

  weight = item.tolerance(:weight) else return "Press the number of slices that {who} still needs."
  goal = "bring the scale to {words.tolerance(weight)}"
  if fewest > longest_run {
    return "Slices are {about}. Press {longest_run}, and more will be needed to {goal}."
  }

  "How many slices of {about} will {goal}? Press that number."
}

// Why the slices on the scale can't be finished as they are.
type DeadEnd = spoiled(Fault) | no_count_fits(next_grams: Int)

// A slice can come off the scale only if there's a tray for it to go back to.
fn way_out(shop: Shop, dead_end: DeadEnd, who: Str) -> Text {
  can_put_back = shop.can_put_back()
  match dead_end {
    :spoiled(:under(:weight)) if can_put_back => "Too light. Swap a slice for a thicker one."
    :spoiled(fault) => {
      remedy = if not can_put_back {
        "Free a tray or scrap what's on the scale"
      } else if shop.line.waiting().size == 1 {
        "Put some back"
      } else {
        "Put some back, or click another ticket"
      }

      "{words.complaint(fault)} for {who}. {remedy}."
    }
    :no_count_fits(grams) => {
      remedy = if can_put_back { "swap a slice" } else { "free a tray" }
      "More slices of about {grams} g won't fit {who}'s ticket. Turn the dial, or {remedy}."
    }
  }
}

// All that one customer asks for. Each item is its own parcel, and of two, the first that's
// accepted waits in a bag. A bag with no slices is no bag at all.
import ./food { Food }
import ./item { Fault, Item }
import ./piece { Slice }

pub data Ticket { items: List<Item> }
  where items.size == 1 or (items.size == 2 and items[0].food != items[1].food)

// A bag holds nothing, or a fitting parcel for one item of two.
pub spec fn Ticket.allows_bag(self, bag: [Slice]) -> Bool {
  bag.size == 0 or (@items.size == 2 and any item in @items { item.is_met_by(bag) })
}

// Whether the parcel fits an item whose food isn't in the bag yet.
pub spec fn Ticket.accepts(self, bag: [Slice], parcel: [Slice]) -> Bool {
  any item in @items {
    item.is_met_by(parcel) and every slice in bag { slice.food != item.food }
  }
}

// Whether these come to exactly one fitting parcel for each item.
pub spec fn Ticket.is_filled_by(self, bag: [Slice], parcel: [Slice]) -> Bool {
  if @items.size == 1 { return bag.size == 0 and @items[0].is_met_by(parcel) }
  (@items[0].is_met_by(bag) and @items[1].is_met_by(parcel))
    or (@items[1].is_met_by(bag) and @items[0].is_met_by(parcel))
}

// Whether this complaint about the parcel would be true.
pub spec fn Ticket.is_fair_complaint(self, fault: Fault, bag: [Slice], parcel: [Slice]) -> Bool {
  match fault {
    :empty => parcel.size == 0
    :wrong_food => any slice in parcel {
      every item in @items { slice.food != item.food }
    }
    :mixed_foods => any slice in parcel { slice.food != parcel[0].food }
    :already_bagged => parcel.size > 0 and any bagged in bag {
      every slice in parcel { slice.food == bagged.food }
    }
    :under(_) | :over(_) => any item in @items {
      item.is_fair_complaint(fault, parcel)
        and (every slice in parcel { slice.food == item.food })
        and every slice in bag { slice.food != item.food }
    }
  }
}

// The first reason to refuse this parcel, or none if the customer will take it.
pub fn Ticket.fault(self, bag: [Slice], parcel: [Slice]) -> Fault? {
  claim (result is none) == @accepts(bag, parcel)
  claim if result is some(fault) { @is_fair_complaint(fault, bag, parcel) }

  food = parcel.first()?.food else return :empty
  if parcel.any(slice => @item_of(slice.food) is none) { return :wrong_food }
  if parcel.any(slice => slice.food != food) { return :mixed_foods }
  item = @item_of(food) else panic("a wanted food has no item")
  if is_bagged(item, bag) { :already_bagged } else { item.fault(parcel) }
}

fn Ticket.item_of(self, food: Food) -> read Item? { @items.first_where(item => item.food == food) }

pub fn Ticket.unfilled(self, bag: [Slice]) -> List<Item> {
  @items.filter(item => not is_bagged(item, bag))
}

// Whether the next parcel that's accepted would go in the bag, and not complete a sale.
pub fn Ticket.needs_bag(self, bag: [Slice]) -> Bool { @items.size == 2 and bag.is_empty() }

pub fn is_bagged(item: Item, bag: [Slice]) -> Bool { bag.any(slice => slice.food == item.food) }

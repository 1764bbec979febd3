import ../helpers/samples { by_count, slices }

fn ham_and_bacon() -> Ticket { Ticket { items: [by_count(:ham, 2), by_count(:bacon, 3)] } }

fn parcel(food: Food, count: Size) -> List<Slice> { slices(food, 4, List.filled(count, 20)) }

test "a parcel is judged against the item of its own food, in either order" {
  ticket = ham_and_bacon()
  (ham, bacon) = (parcel(:ham, 2), parcel(:bacon, 3))
  expect ticket.fault([], ham) is none and ticket.fault(ham, bacon) is none
  expect ticket.fault([], bacon) is none and ticket.fault(bacon, ham) is none
  expect ticket.fault([], parcel(:ham, 3)) == :over(:count)
  expect ticket.fault([], parcel(:bacon, 2)) == :under(:count)
}

test "a parcel that's mixed, unwanted or already supplied gets its own complaint" {
  ticket = ham_and_bacon()
  (ham, bacon, cheese) = (parcel(:ham, 2), parcel(:bacon, 3), parcel(:cheese, 2))
  expect ticket.fault([], []) == :empty
  expect ticket.fault([], ham + bacon) == :mixed_foods
  expect ticket.fault(ham, bacon + ham) == :mixed_foods
  expect ticket.fault([], cheese) == :wrong_food and ticket.fault([], ham + cheese) == :wrong_food
  expect ticket.fault(ham, ham) == :already_bagged
  expect ticket.fault(ham, parcel(:ham, 1)) == :already_bagged
}

test "a ticket with one item complains just as that item does" (foods: List<Food>) {
  item = by_count(:ham, 2)
  heap = foods.flat_map(food => parcel(food, 1))
  expect Ticket { items: [item] }.fault([], heap) == item.fault(heap)
}

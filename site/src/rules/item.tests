import ../helpers/samples { by_count, slices }

test "a weight is accepted at both ends of its range, and refused a gram outside" {
  item = Item { food: :ham, tolerances: [Tolerance { measure: :weight, low: 90, high: 110 }] }
  expect item.fault(slices(:ham, 4, [50, 39])) == :under(:weight)
  expect item.fault(slices(:ham, 4, [50, 40])) is none
  expect item.fault(slices(:ham, 4, [50, 60])) is none
  expect item.fault(slices(:ham, 4, [50, 61])) == :over(:weight)
}

test "one wrong slice spoils a parcel" {
  (item, good) = (by_count(:ham, 3), slices(:ham, 4, [20, 20]))
  expect item.fault(good + slices(:ham, 6, [20])) is none
  expect item.fault(good + slices(:ham, 7, [20])) == :over(:thickness)
  expect item.fault(slices(:ham, 3, [20]) + good) == :under(:thickness)
  expect item.fault(good + slices(:bacon, 4, [20])) == :wrong_food
}

test "slices are counted" {
  item = by_count(:cheese, 2)
  expect item.fault([]) == :empty
  expect item.fault(slices(:cheese, 5, [9])) == :under(:count)
  expect item.fault(slices(:cheese, 5, [9, 9, 9])) == :over(:count)
}

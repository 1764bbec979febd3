import ../helpers/samples { by_count, slices }

test "a weight is accepted at both ends of its range, and refused a gram outside" {
  order = Order { food: :ham, tolerances: [Tolerance { measure: :weight, low: 90, high: 110 }] }
  expect order.fault(slices(:ham, 4, [50, 39])) == :under(:weight)
  expect order.fault(slices(:ham, 4, [50, 40])) is none
  expect order.fault(slices(:ham, 4, [50, 60])) is none
  expect order.fault(slices(:ham, 4, [50, 61])) == :over(:weight)
}

test "one wrong slice spoils a parcel" {
  (order, good) = (by_count(:ham, 3), slices(:ham, 4, [20, 20]))
  expect order.fault(good + slices(:ham, 6, [20])) is none
  expect order.fault(good + slices(:ham, 7, [20])) == :over(:thickness)
  expect order.fault(slices(:ham, 3, [20]) + good) == :under(:thickness)
  expect order.fault(good + slices(:bacon, 4, [20])) == :wrong_food
}

test "slices are counted" {
  order = by_count(:cheese, 2)
  expect order.fault([]) == :empty
  expect order.fault(slices(:cheese, 5, [9])) == :under(:count)
  expect order.fault(slices(:cheese, 5, [9, 9, 9])) == :over(:count)
}

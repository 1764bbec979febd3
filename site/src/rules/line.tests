import ../helpers/samples { slices, wanting }

// Each of them wants one slice of ham.
fn line_of(patiences: [Int]) -> Line {
  var line = Line()
  for patience in patiences { _ = line.join(wanting(:ham, 1, patience: patience)) }
  line
}

fn Line.sell(edit self, number: Int) {
  expect @offer(number, [], slices(:ham, 4, [100])) == :bought
}

fn Line.grudges(self) -> List<List<Int>> { @customers.map(customer => customer.passed_over_by) }

test "a sale offends those ahead who are still there, and nobody behind" {
  var line = line_of([1, 600, 600, 600, 600])
  _ = line.wait(none)
  line.sell(2)
  line.sell(4)
  expect line.grudges() == [[], [], [4], [], []]
  expect line.waiting().map(customer => customer.patience_left) == [519, 599]
}

test "a refused parcel passes nobody over" {
  var line = line_of([600, 600])
  expect line.offer(2, [], slices(:bacon, 4, [100])) == :refused(:wrong_food)
  expect line.grudges() == [[], []] and line.waiting().size == 2
}

test "someone walks out when their patience ends, unless their parcel is being wrapped" {
  var line = line_of([2, 2])
  expect line.wait(none) == [] and line.waiting().size == 2
  expect line.wait(2) == [1]
  expect line.customers.map(customer => customer.status) == [:walked_out, :waiting]
}

test "someone who's served after their patience ran out stays served, and pays with no tip" {
  var line = line_of([1])
  for _ in 0..3 { _ = line.wait(1) }
  line.sell(1)
  _ = line.wait(none)
  expect line.customers[0].status is :served(_)
  expect line.customers.map(c => (c.cents_paid(), c.cents_tipped())) == [(280, 0)]
}

test "a tip shrinks with the wait, and the offended leave none" {
  var line = line_of([600, 200])
  for _ in 0..100 { _ = line.wait(none) }
  line.sell(2)
  line.sell(1)
  expect line.customers.map(c => (c.cents_paid(), c.cents_tipped())) == [(280, 0), (280, 56)]
}

test "a taste adds ten seconds for one customer, who can't have another" {
  var line = line_of([1, 600, 600, 600])
  _ = line.wait(none)
  line.give_taste(3)
  expect line.customers.map(customer => customer.patience_left) == [0, 599, 699, 599]
  expect [0, 1, 2, 3, 4, 5].filter(number => line.can_taste(number)) == [2, 4]
  expect line.grudges() == [[], [], [], []]
}

test "a taste counts toward the tip, which still stops at 40%" {
  (waited, tip) = each((0, 112), (99, 112), (100, 112), (101, 111), (250, 28))
  var line = line_of([200])
  line.give_taste(1)
  for _ in 0..waited { _ = line.wait(none) }
  line.sell(1)
  expect line.customers.map(c => (c.cents_paid(), c.cents_tipped())) == [(280, tip)]
}

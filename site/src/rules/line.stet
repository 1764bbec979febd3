// Everyone who has taken a number today, and how they were treated.
import ./clock { seconds }
import ./food { cents_for }
import ./item { Fault, Item }
import ./piece { Slice, weigh }
import ./ticket { Ticket }

// The patience that someone loses each time they're passed over.
pub const offense = seconds(8)

// The patience that someone gains from a taste.
const taste_patience = seconds(10)

// Someone who's served the moment they arrive tips this percentage, and nobody tips more.
const top_tip_percent = 40

pub data Person { name: Text, looks: Int, ticket: Ticket, patience: Int }

// What a buyer left with: the parcel that completed the sale, and any that had waited in their bag.
pub data Sale { bag: List<Slice>, parcel: List<Slice> }

pub spec fn Sale.is_of(self, bag: [Slice], parcel: [Slice]) -> Bool {
  identical(@bag[..], bag) and identical(@parcel[..], parcel)
}

pub type Status = waiting | served(Sale) | walked_out

// What becomes of a wrapped parcel.
pub type Verdict = refused(Fault) | bagged | bought

pub type Customer {
  pub readonly key number: Int,
  pub readonly person: Person,
  pub readonly patience_left: Int,
  pub readonly status: Status = :waiting,
  pub readonly passed_over_by: List<Int> = [],
  pub readonly has_tasted: Bool = false,
}
  // Only a taste gives anyone more patience than they came with. Nobody walks out with any left.
  claim @patience_left <= @person.patience + Int(@has_tasted) * seconds(10)
  claim if @status is :walked_out { @patience_left <= 0 }
  // A ticket is sold whole or not at all.
  claim if @status is :served(sale) { @person.ticket.is_filled_by(sale.bag, sale.parcel) }

pub fn Customer.is_waiting(self) -> Bool { @status is :waiting }

pub fn Customer.is_offended(self) -> Bool { not @passed_over_by.is_empty() }

pub spec fn Customer.copies_bought(self, slice: Slice) -> Int {
  :served(sale) = @status else return 0
  sale.bag.count_of(slice) + sale.parcel.count_of(slice)
}

pub fn Customer.cents_paid(self) -> Int {
  // A buyer pays for each item's parcel to the nearest cent, and nobody else pays at all.
  claim if @status is :served(sale) {
    result == @person.ticket.items.sum(item => {
      if item.is_met_by(sale.parcel) {
        cents_due(item, sale.parcel)
      } else {
        cents_due(item, sale.bag)
      }
    })
  } else {
    result == 0
  }

  claim result >= 0

  if @status is :served(sale) { price(sale.bag) + price(sale.parcel) } else { 0 }
}

spec fn cents_due(item: Item, parcel: [Slice]) -> Int {
  (parcel.sum(slice => slice.grams) * item.food.price + 50) / 100
}

fn price(parcel: [Slice]) -> Int {
  if parcel.first() is some(slice) { cents_for(weigh(parcel), slice.food.price) } else { 0 }
}

// A tip shrinks with the wait, and someone who has taken offense leaves none.
pub fn Customer.cents_tipped(self) -> Int {
  spec is_pleased = @status is :served(_) and @passed_over_by.size == 0 and @patience_left > 0
  claim if is_pleased and @patience_left <= @person.patience {
    result == @cents_paid() * 40 * @patience_left / (100 * @person.patience)
  } else if is_pleased {
    result == @cents_paid() * 40 / 100
  } else {
    result == 0
  }

  // A tip never takes money out of the till, or comes to more than 40% of the bill.
  claim 0 <= 100 * result <= 40 * @cents_paid()

  if @is_offended() or @patience_left <= 0 { return 0 }

  // An early taste leaves someone with more patience than they came with.
  if @patience_left > @person.patience { return @cents_paid() * top_tip_percent / 100 }
  @cents_paid() * top_tip_percent * @patience_left / (100 * @person.patience)
}

pub type Line { pub readonly customers: List<Customer> }
  claim every i in 0..@customers.size { @customers[i].number == i + 1 }
  // Every grudge is against a later number, who really was served.
  claim every customer in @customers {
    every later in customer.passed_over_by {
      customer.number < later <= @customers.size and @customers[later - 1].status is :served(_)
    }
  }
  // Nobody loses their place or has their ticket changed, and whoever has left is never touched.
  // No taste is forgotten.
  claim every method { @carries_on(old self) }

pub spec fn Line.carries_on(self, earlier: Line) -> Bool {
  @customers.size >= earlier.customers.size and every i, was in earlier.customers {
    identical(@customers[i].person, was.person)
      and (was.status is :waiting or identical(@customers[i], was))
      and (@customers[i].has_tasted or not was.has_tasted)
  }
}

// How many slices just like this one have left in customers' parcels.
pub spec fn Line.copies_bought(self, slice: Slice) -> Int {
  @customers.sum(customer => customer.copies_bought(slice))
}

pub spec fn Line.tasters(self) -> Int { @customers.count(customer => customer.has_tasted) }

pub spec fn Line.has_same_tasters(self, earlier: Line) -> Bool {
  every i, customer in @customers {
    customer.has_tasted == (i < earlier.customers.size and earlier.customers[i].has_tasted)
  }
}

pub fn Line.new() -> Line {
  claim result.customers.is_empty()

  Line { customers: [] }
}

pub fn Line.waiting(self) -> List<Customer> { @customers.filter(customer => customer.is_waiting()) }

pub fn Line.is_waiting(self, number: Int) -> Bool {
  1 <= number <= @customers.size and @customers[number - 1].is_waiting()
}

// Returns the number that they take.
pub fn Line.join(edit self, take person: Person) -> Int {
  // They go to the back with all their patience and no grudge, and nobody else is affected.
  claim result == @customers.size == old @customers.size + 1
  claim every i, was in old @customers { identical(@customers[i], was) }
  claim @customers.last() is some(newcomer)
    and identical(newcomer.person, person)
    and newcomer.status is :waiting
    and newcomer.patience_left == person.patience
    and newcomer.passed_over_by.is_empty()
    and not newcomer.has_tasted
  claim every slice: Slice { @copies_bought(slice) == old @copies_bought(slice) }

  number = @customers.size + 1
  @customers.push(Customer { number, patience_left: person.patience, person })
  number
}

// Offers a parcel to someone who has this in their bag. Only a sale changes the line.
pub fn Line.offer(edit self, number: Int, bag: [Slice], parcel: [Slice]) -> Verdict {
  require @is_waiting(number)
  proved require @customers[number - 1].person.ticket.allows_bag(bag)
  spec asked = (old @customers)[number - 1].person.ticket
  spec is_sale = asked.is_filled_by(bag, parcel)
  claim (result is :refused(_)) == not asked.accepts(bag, parcel)
  claim if result is :refused(fault) { asked.is_fair_complaint(fault, bag, parcel) }
  claim if result is :bagged { bag.size == 0 and asked.allows_bag(parcel) }
  claim (result is :bought) == is_sale
  claim if is_sale {
    @customers[number - 1].status is :served(sale) and sale.is_of(bag, parcel)
  } else {
    identical(self, old self)
  }

  claim every slice: Slice {
    gained = if is_sale { bag.count_of(slice) + parcel.count_of(slice) } else { 0 }
    @copies_bought(slice) == old @copies_bought(slice) + gained
  }

  // Nobody else is served or sent away.
  claim every i, was in old @customers {
    was.number == number or identical(@customers[i].status, was.status)
  }

  // A sale offends everyone who's still waiting with an earlier number, and nobody else.
  claim @customers.size == old @customers.size
  claim every i, was in old @customers {
    if is_sale and was.status is :waiting and was.number < number {
      @customers[i].passed_over_by == was.passed_over_by + [number]
        and @customers[i].patience_left == was.patience_left - offense
    } else {
      @customers[i].passed_over_by == was.passed_over_by
        and @customers[i].patience_left == was.patience_left
    }
  }

  ticket = @customers[number - 1].person.ticket
  if ticket.fault(bag, parcel) is some(fault) { return :refused(fault) }
  if ticket.needs_bag(bag) { return :bagged }
  @customers[number - 1].status = :served(Sale { bag, parcel })
  @customers = @customers.map(customer => after_sale_to(number, customer))
  :bought
}

fn after_sale_to(buyer: Int, customer: Customer) -> Customer {
  if not customer.is_waiting() or customer.number >= buyer { return customer }
  Customer {
    ..customer,
    patience_left: customer.patience_left - offense,
    passed_over_by: customer.passed_over_by + [buyer],
  }
}

pub fn Line.can_taste(self, number: Int) -> Bool {
  @is_waiting(number) and not @customers[number - 1].has_tasted
}

// This number has had their taste and gained ten seconds, and nothing else has changed for anyone.
pub spec fn Line.has_treated_only(self, number: Int, earlier: Line) -> Bool {
  @customers.size == earlier.customers.size and every i, was in earlier.customers {
    if was.number == number {
      patience_left = @customers[i].patience_left
      patience_left == was.patience_left + seconds(10)
        and identical(@customers[i], Customer { ..was, patience_left, has_tasted: true })
    } else {
      identical(@customers[i], was)
    }
  }
}

pub fn Line.give_taste(edit self, number: Int) {
  // Nobody has a second taste.
  proved require @can_taste(number)
  claim @has_treated_only(number, old self)

  @customers[number - 1].has_tasted = true
  @customers[number - 1].patience_left += taste_patience
}

// Lets one tick go by, and returns the numbers of those who walk out. Whoever can see their
// parcel being wrapped stays.
pub fn Line.wait(edit self, wrapping_for: Int?) -> List<Int> {
  claim every number: Int {
    result.has(number) == (old @is_waiting(number) and not @is_waiting(number))
  }

  // Waiting offends nobody, and nobody leaves while they have patience.
  claim @customers.size == old @customers.size
  claim every i, was in old @customers {
    @customers[i].passed_over_by == was.passed_over_by
      and (identical(@customers[i].status, was.status) or @customers[i].patience_left <= 0)
  }

  // It costs each waiting customer one tick of patience, and those who then have none walk out.
  claim every i, was in old @customers {
    if was.status is :waiting {
      leaves = was.patience_left <= 1 and wrapping_for != was.number
      @customers[i].patience_left == was.patience_left - 1
        and (if leaves {
          @customers[i].status is :walked_out
        } else {
          @customers[i].status is :waiting
        })
    } else {
      identical(@customers[i], was)
    }
  }

  claim every slice: Slice { @copies_bought(slice) == old @copies_bought(slice) }

  numbers = @waiting().map(customer => customer.number)
  @customers = @customers.map(customer => after_tick(customer, wrapping_for == customer.number))
  numbers.filter(number => not @is_waiting(number))
}

fn after_tick(customer: Customer, is_being_wrapped_for: Bool) -> Customer {
  if not customer.is_waiting() { return customer }
  patience_left = customer.patience_left - 1
  if patience_left > 0 or is_being_wrapped_for { return Customer { ..customer, patience_left } }
  Customer { ..customer, patience_left, status: :walked_out }
}

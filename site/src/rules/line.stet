// Everyone who has taken a number today, and how they were treated.
import ./clock { seconds }
import ./food { cents_for }
import ./order { Fault, Order }
import ./piece { Slice, weigh }
import ./ticket { Ticket, is_bagged }

// The patience that someone loses each time they're passed over.
pub const offense = seconds(8)

// The patience that someone gains from a taste.
const taste_patience = seconds(10)

// Someone who's served the moment they arrive tips this percentage, and nobody tips more.
const top_tip_percent = 40

pub data Person { name: Text, looks: Int, ticket: Ticket, patience: Int }

// A buyer leaves with the parcel that completed the sale, and with their bag if they have one.
pub type Status = waiting | served(parcel: List<Slice>) | walked_out

pub type Customer {
  pub readonly key number: Int,
  pub readonly person: Person,
  pub readonly patience_left: Int,
  pub readonly status: Status = :waiting,
  pub readonly bag: List<Slice> = [],
  pub readonly passed_over_by: List<Int> = [],
  pub readonly has_tasted: Bool = false,
}
  // Only a taste gives anyone more patience than they came with. Nobody walks out with any left.
  claim @patience_left <= @person.patience + Int(@has_tasted) * seconds(10)
  claim if @status is :walked_out { @patience_left <= 0 }
  // A ticket is sold whole or not at all.
  claim if @status is :served(parcel) { @person.ticket.is_filled_by(@bag, parcel) }
  claim if @status is :walked_out { @bag.size == 0 }
  // A bag holds a fitting parcel for one item of two.
  claim if @bag.size > 0 {
    @person.ticket.items.size == 2 and any item in @person.ticket.items { item.is_met_by(@bag) }
  }

pub fn Customer.is_waiting(self) -> Bool { @status is :waiting }

pub fn Customer.is_offended(self) -> Bool { not @passed_over_by.is_empty() }

pub fn Customer.fault(self, parcel: [Slice]) -> Fault? { @person.ticket.fault(@bag, parcel) }

pub fn Customer.unfilled(self) -> List<Order> {
  @person.ticket.items.filter(item => not is_bagged(item, @bag))
}

// Whether the next parcel that they take would go in a bag, and not complete a sale.
pub fn Customer.needs_bag(self) -> Bool { @person.ticket.items.size == 2 and @bag.is_empty() }

pub spec fn Customer.copies_bought(self, slice: Slice) -> Int {
  if @status is :served(parcel) { @bag.count_of(slice) + parcel.count_of(slice) } else { 0 }
}

pub fn Customer.grams_bought(self) -> Int {
  if @status is :served(parcel) { weigh(@bag) + weigh(parcel) } else { 0 }
}

pub fn Customer.cents_paid(self) -> Int {
  // A buyer pays for each item's parcel to the nearest cent, and nobody else pays at all.
  claim if @status is :served(parcel) {
    result == @person.ticket.items.sum(item => {
      if item.is_met_by(parcel) { cents_due(item, parcel) } else { cents_due(item, @bag) }
    })
  } else {
    result == 0
  }

  claim result >= 0

  if @status is :served(parcel) { price(@bag) + price(parcel) } else { 0 }
}

spec fn cents_due(item: Order, parcel: [Slice]) -> Int {
  (parcel.sum(slice => slice.grams) * item.food.price + 50) / 100
}

fn price(parcel: [Slice]) -> Int {
  if parcel.first() is some(slice) { cents_for(weigh(parcel), slice.food.price) } else { 0 }
}

// A tip shrinks with the wait, and someone who has taken offense leaves none.
pub fn Customer.cents_tipped(self) -> Int {
  spec is_pleased = @status is :served(_) and @passed_over_by.size == 0 and @patience_left > 0
  claim if is_pleased and @patience_left <= @person.patience {
    result == @cents_paid() * 40 * @patience_left / (100 * @person.patience)
  } else if is_pleased {
    result == @cents_paid() * 40 / 100
  } else {
    result == 0
  }

  // A tip never takes money out of the till, or comes to more than 40% of the bill.
  claim 0 <= 100 * result <= 40 * @cents_paid()

  if @is_offended() or @patience_left <= 0 { return 0 }

  // An early taste leaves someone with more patience than they came with.
  if @patience_left > @person.patience { return @cents_paid() * top_tip_percent / 100 }
  @cents_paid() * top_tip_percent * @patience_left / (100 * @person.patience)
}

pub type Line { pub readonly customers: List<Customer> }
  claim every i in 0..@customers.size { @customers[i].number == i + 1 }
  // Every grudge is against a later number, who really was served.
  claim every customer in @customers {
    every later in customer.passed_over_by {
      customer.number < later <= @customers.size and @customers[later - 1].status is :served(_)
    }
  }
  // Nobody loses their place or has their order changed, and whoever has left is never touched.
  // Nothing goes into or out of a filled bag, unless its owner walks out. No taste is forgotten.
  claim every method { @carries_on(old self) }

pub spec fn Line.carries_on(self, earlier: Line) -> Bool {
  @customers.size >= earlier.customers.size and every i, was in earlier.customers {
    identical(@customers[i].person, was.person)
      and (was.status is :waiting or identical(@customers[i], was))
      and (@customers[i].has_tasted or not was.has_tasted)
      and (was.bag.size == 0
        or identical(@customers[i].bag, was.bag)
        or @customers[i].status is :walked_out)
  }
}

// How many slices just like this one have left in customers' parcels.
pub spec fn Line.copies_bought(self, slice: Slice) -> Int {
  @customers.sum(customer => customer.copies_bought(slice))
}

pub spec fn Line.tasters(self) -> Int { @customers.count(customer => customer.has_tasted) }

pub spec fn Line.has_same_tasters(self, earlier: Line) -> Bool {
  every i, customer in @customers {
    customer.has_tasted == (i < earlier.customers.size and earlier.customers[i].has_tasted)
  }
}

pub fn Line.new() -> Line {
  claim result.customers.is_empty()

  Line { customers: [] }
}

pub fn Line.waiting(self) -> List<Customer> { @customers.filter(customer => customer.is_waiting()) }

pub fn Line.is_waiting(self, number: Int) -> Bool {
  1 <= number <= @customers.size and @customers[number - 1].is_waiting()
}

// Returns the number that they take.
pub fn Line.join(edit self, take person: Person) -> Int {
  // They go to the back with all their patience and no grudge, and nobody else is affected.
  claim result == @customers.size == old @customers.size + 1
  claim every i, was in old @customers { identical(@customers[i], was) }
  claim @customers.last() is some(newcomer)
    and identical(newcomer.person, person)
    and newcomer.status is :waiting
    and newcomer.patience_left == person.patience
    and newcomer.bag.is_empty()
    and newcomer.passed_over_by.is_empty()
    and not newcomer.has_tasted
  claim every slice: Slice { @copies_bought(slice) == old @copies_bought(slice) }

  number = @customers.size + 1
  @customers.push(Customer { number, patience_left: person.patience, person })
  number
}

// Hands over a parcel. Returns why it was refused, or none if it was bagged or bought.
pub fn Line.offer(edit self, number: Int, parcel: [Slice]) -> Fault? {
  require @is_waiting(number)
  spec ticket = (old @customers)[number - 1].person.ticket
  spec bag = (old @customers)[number - 1].bag
  spec is_sale = ticket.is_filled_by(bag, parcel)
  claim (result is none) == ticket.accepts(bag, parcel)
  claim if result is some(fault) {
    ticket.is_fair_complaint(fault, bag, parcel) and identical(self, old self)
  }

  claim if is_sale {
    @customers[number - 1].status is :served(bought)
      and identical(bought[..], parcel)
      and identical(@customers[number - 1].bag, bag)
  } else if result is none {
    @is_waiting(number) and bag.size == 0 and identical(@customers[number - 1].bag[..], parcel)
  }

  claim every slice: Slice {
    gained = if is_sale { bag.count_of(slice) + parcel.count_of(slice) } else { 0 }
    @copies_bought(slice) == old @copies_bought(slice) + gained
  }

  // Nobody else is served or sent away, or has their bag touched.
  claim every i, was in old @customers {
    was.number == number
      or (identical(@customers[i].status, was.status) and identical(@customers[i].bag, was.bag))
  }

  // A sale offends everyone who's still waiting with an earlier number, and nobody else.
  claim @customers.size == old @customers.size
  claim every i, was in old @customers {
    if is_sale and was.status is :waiting and was.number < number {
      @customers[i].passed_over_by == was.passed_over_by + [number]
        and @customers[i].patience_left == was.patience_left - offense
    } else {
      @customers[i].passed_over_by == was.passed_over_by
        and @customers[i].patience_left == was.patience_left
    }
  }

  if @customers[number - 1].fault(parcel) is some(fault) { return fault }
  if @customers[number - 1].needs_bag() {
    @customers[number - 1].bag = parcel
  } else {
    @customers[number - 1].status = :served(parcel)
    @customers = @customers.map(customer => after_sale_to(number, customer))
  }

  none
}

fn after_sale_to(buyer: Int, customer: Customer) -> Customer {
  if not customer.is_waiting() or customer.number >= buyer { return customer }
  Customer {
    ..customer,
    patience_left: customer.patience_left - offense,
    passed_over_by: customer.passed_over_by + [buyer],
  }
}

pub fn Line.can_taste(self, number: Int) -> Bool {
  @is_waiting(number) and not @customers[number - 1].has_tasted
}

// This number has had their taste and gained ten seconds, and nothing else has changed for anyone.
pub spec fn Line.has_treated_only(self, number: Int, earlier: Line) -> Bool {
  @customers.size == earlier.customers.size and every i, was in earlier.customers {
    if was.number == number {
      patience_left = @customers[i].patience_left
      patience_left == was.patience_left + seconds(10)
        and identical(@customers[i], Customer { ..was, patience_left, has_tasted: true })
    } else {
      identical(@customers[i], was)
    }
  }
}

pub fn Line.give_taste(edit self, number: Int) {
  // Nobody has a second taste.
  proved require @can_taste(number)
  claim @has_treated_only(number, old self)

  @customers[number - 1].has_tasted = true
  @customers[number - 1].patience_left += taste_patience
}

// Lets one tick go by. Whoever is `attended` can see their parcel being wrapped, so they stay.
pub fn Line.wait(edit self, attended: Int?) {
  // Waiting offends nobody, and nobody leaves while they have patience.
  claim @customers.size == old @customers.size
  claim every i, was in old @customers {
    @customers[i].passed_over_by == was.passed_over_by
      and (identical(@customers[i].status, was.status) or @customers[i].patience_left <= 0)
  }

  // It costs each waiting customer one tick of patience, and those who then have none walk out.
  claim every i, was in old @customers {
    if was.status is :waiting {
      leaves = was.patience_left <= 1 and attended != was.number
      @customers[i].patience_left == was.patience_left - 1
        and (if leaves {
          @customers[i].status is :walked_out
        } else {
          @customers[i].status is :waiting and identical(@customers[i].bag, was.bag)
        })
    } else {
      identical(@customers[i], was)
    }
  }

  claim every slice: Slice { @copies_bought(slice) == old @copies_bought(slice) }

  @customers = @customers.map(customer => after_tick(customer, attended == customer.number))
}

fn after_tick(customer: Customer, is_attended: Bool) -> Customer {
  if not customer.is_waiting() { return customer }
  patience_left = customer.patience_left - 1
  if patience_left > 0 or is_attended { return Customer { ..customer, patience_left } }
  Customer { ..customer, patience_left, status: :walked_out, bag: [] }
}

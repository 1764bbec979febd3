// A bag, from the wrap that fills it to a sale or the scraps. Only `Stock.bags` has one, and only
// while its owner waits. The line is told what's in it, and keeps just the record of a sale.
part of shop

// What's in this customer's bag, or what was when they bought it.
pub fn Shop.bag_of(self, customer: Customer) -> [Slice] {
  claim if customer.status is :waiting { identical(result, @stock.bag(customer.number)) }

  if customer.status is :served(sale) { sale.bag[..] } else { @stock.bag(customer.number) }
}

pub fn Shop.unfilled(self, customer: Customer) -> List<Item> {
  customer.person.ticket.unfilled(@bag_of(customer))
}

pub fn Shop.needs_bag(self, customer: Customer) -> Bool {
  customer.person.ticket.needs_bag(@bag_of(customer))
}

// Why this customer would refuse what's on the scale, or none if they'd take it.
pub fn Shop.refusal(self, customer: Customer) -> Fault? {
  customer.person.ticket.fault(@bag_of(customer), @stock.scale)
}

// A wrap ends. The first parcel of two goes in a bag, and a sale takes the bag with it.
fn Shop.hand_over(edit self, number: Int) {
  proved require @chore is none and @line.is_waiting(number)
  claim @stock.scale.is_empty() and @stock.only_scrapped_as(:refused, old @stock)
  claim identical(@stock.trays, old @stock.trays)

  match @line.offer(number, @stock.bag(number), @stock.scale) {
    :refused(fault) => {
      @stock.scrap_scale(:refused)
      @note(:refused(number, fault))
    }
    :bagged => {
      @stock.bag_scale(number)
      @note(:bagged(number))
    }
    :bought => {
      @stock.sell(number)
      @note(:bought(number))
    }
  }
}

// Patience runs down, and whoever walks out leaves their bag to the scraps.
fn Shop.keep_customers_waiting(edit self) {
  claim @has_logged_no_complaint(old self)
  claim identical(self, Shop { ..old self, stock: @stock, line: @line, log: @log })
  claim @stock.has_only_lost_bags(old @stock)
  claim @line.carries_on(old @line) and @line.customers.size == old @line.customers.size
  claim @line.has_same_tasters(old @line)
  claim @has_only_waited(old self) and @has_lost_just_the_impatient(old self)

  walkouts = @line.wait(@wrapping_for())
  @stock.scrap_bags(walkouts)
  for number in walkouts { @note(:walked_out(number)) }
}

// Who can be seen at the counter, how they look and what they're saying.
import ./art/portrait { Mood }
import ./rules/clock { seconds }
import ./rules/line { Customer }
import ./rules/shop { Happening, Shop }
import ./rules/ticket { Ticket }
import ./words

pub const about_to_leave = seconds(15)

const remark_ticks = seconds(3)

// Someone who's done stays this long to have their say. views/counter.css sees them out in it.
const parting_ticks = seconds(2)

const thanks: List<Text> = ["Lovely, thanks!", "Just the thing.", "Perfect!", "See you next week."]

const farewells: List<Text> = [
  "I give up.", "Forget it!", "I'll miss my bus.", "Supermarket it is.",
]

pub data Figure { customer: Customer, mood: Mood, remark: Text? }

pub fn figures(shop: Shop) -> List<Figure> {
  recent = shop.log.filter(entry => shop.now - entry.at < remark_ticks)
  var seen = List<Figure>()
  for customer in shop.line.customers {
    cause = recent.last_where(entry => remark(customer, entry.happening) is not none)
    is_parting = cause is some(entry) and shop.now - entry.at < parting_ticks
    if customer.is_waiting() or is_parting {
      said = if cause is some(entry) { remark(customer, entry.happening) } else { none }
      seen.push(Figure { customer, mood: mood(customer), remark: said })
    }
  }

  seen
}

// A long wait wears people down, but only being passed over makes them cross.
pub fn mood(customer: Customer) -> Mood {
  claim (result == :cross) == (customer.passed_over_by.size > 0)

  if customer.is_offended() { return :cross }
  if customer.status is :served(_) { return :pleased }
  if customer.patience_left < about_to_leave { return :weary }
  if customer.patience_left < seconds(35) { :restless } else { :content }
}

fn remark(customer: Customer, happening: Happening) -> Text? {
  own = customer.number
  match happening {
    :arrived(number) if number == own => request(customer.person.ticket)
    :bought(number) if number == own and customer.is_offended() => "About time."
    :bought(number) if number == own => thanks[own % thanks.size]
    :bought(number) if customer.passed_over_by.has(number) => "I was before No. {number}!"
    :refused(number, fault) if number == own => "{words.complaint(fault)}!"
    :tasted(number, _) if number == own and customer.is_offended() => "Tasty, but I was first."
    :tasted(number, food) if number == own => "Mm, good {food.name}!"
    :walked_out(number) if number == own => farewells[own % farewells.size]
    else => none
  }
}

fn request(ticket: Ticket) -> Text {
  item = ticket.items[0]
  if ticket.items.get(1) is some(second) { return "{item.food.label} and {second.food.name}?" }
  asked = item.tolerances[0]
  match asked.measure {
    :weight => "{(asked.low + asked.high) / 2} g of {item.food.name}?"
    :count => "{asked.low} slices of {item.food.name}."
    :thickness => "{item.food.label}, {words.dial(asked.low)} mm exactly."
  }
}

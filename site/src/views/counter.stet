// The customers in number order, each behind their ticket.
import ../art/portrait { Portrait }
import ../art/weighing { LittleParcel }
import ../crowd
import ../game
import ../rules/clock { ticks_per_second }
import ../rules/item { Item }
import ../rules/line { Customer }
import ../rules/piece { weigh }
import ../rules/ticket { is_bagged }
import ../words
import ./wall { Wall }

pub view Counter() {
  live figures = crowd.figures(game.shop)

  <section class="counter" aria-label="The line">
    <Wall/>
    <ol tabindex="-1">
      for figure in @figures key figure.customer.number {
        <li id="customer-{figure.customer.number}" class.leaving={not figure.customer.is_waiting()}>
          if figure.remark is some(remark) {
            <p class="remark" class.sharp={figure.mood == :cross}>{remark}</p>
          }
          <div class="person">
            <Portrait seed={figure.customer.person.looks} mood={figure.mood}/>
          </div>
          <Ticket customer={figure.customer}/>
        </li>
      }
    </ol>
    if @figures.is_empty() {
      <p class="lull">
        "Nobody is waiting."
        if game.shop.is_anyone_due() { " It won't last." }
      </p>
    }
  </section>
}

view Ticket(customer: Customer) {
  live bag = game.shop.bag_of(customer)

  <button
    class="plain ticket"
    aria-pressed={game.lit?.number == customer.number}
    disabled={not customer.is_waiting()}
    on.click={game.light(customer.number)}
  >
    <b class="number">"No. {customer.number}"</b>
    for item in customer.person.ticket.items {
      <ItemLines item={item} bagged_grams={if is_bagged(item, @bag) { weigh(@bag) } else { none }}/>
    }
    match customer.status {
      :waiting => <Patience customer={customer}/>
      :served(_) => <span class="stamp paid">
        "+{words.money(customer.cents_paid() + customer.cents_tipped())}"
      </span>
      :walked_out => <span class="stamp">"Walked out"</span>
    }
  </button>
}

view ItemLines(item: Item, bagged_grams: Int?) {
  <span class="item {item.food.name}" class.filled={bagged_grams is not none}>
    <span class="heading">
      <b>{item.food.label}</b>
      if bagged_grams is some(grams) {
        <span class="bagged"><LittleParcel/>{words.grams(grams)}</span>
      }
    </span>
    for tolerance in item.tolerances {
      <span class="tolerance">
        "{words.measure(tolerance.measure)} " <b>{words.tolerance(tolerance)}</b>
      </span>
    }
  </span>
}

view Patience(customer: Customer) {
  live left = max(0, customer.patience_left)

  <span class="patience" class.short={@left < crowd.about_to_leave}>
    <span class="bar"><i style.width="{@left * 100 / customer.person.patience}%"></i></span>
    "{@left.ceil_div(ticks_per_second)} s"
  </span>
  if customer.is_offended() { <span class="grudge">"Passed over"</span> }
  if customer.has_tasted { <span class="tasted">"Tasted"</span> }
}

// The customers in number order, each behind their ticket.
import ../art/portrait { Portrait }
import ../crowd
import ../game
import ../rules/clock { ticks_per_second }
import ../rules/line { Customer }
import ../words
import ./wall { Wall }

pub view Counter() {
  live figures = crowd.figures(game.shop)

  <section class="counter" aria-label="The line">
    <Wall/>
    <ol tabindex="-1">
      for figure in @figures key figure.customer.number {
        <li id="customer-{figure.customer.number}" class.leaving={not figure.customer.is_waiting()}>
          if figure.remark is some(remark) {
            <p class="remark" class.sharp={figure.mood == :cross}>{remark}</p>
          }
          <div class="person">
            <Portrait seed={figure.customer.person.looks} mood={figure.mood}/>
          </div>
          <Ticket customer={figure.customer}/>
        </li>
      }
    </ol>
    if @figures.is_empty() {
      <p class="lull">
        "Nobody is waiting."
        if game.shop.is_anyone_due() { " It won't last." }
      </p>
    }
  </section>
}

view Ticket(customer: Customer) {
  live order = customer.person.ticket.items[0]

  <button
    class="plain ticket {@order.food.name}"
    aria-pressed={game.picked?.number == customer.number}
    disabled={not customer.is_waiting()}
    on.click={game.choose(customer.number)}
  >
    <span class="heading"><b>"No. {customer.number}"</b><b>{@order.food.label}</b></span>
    for tolerance in @order.tolerances {
      <span class="tolerance">
        "{words.measure(tolerance.measure)} " <b>{words.tolerance(tolerance)}</b>
      </span>
    }
    match customer.status {
      :waiting => <Patience customer={customer}/>
      :served(_) => <span class="stamp paid">
        "+{words.money(customer.cents_paid() + customer.cents_tipped())}"
      </span>
      :walked_out => <span class="stamp">"Walked out"</span>
    }
  </button>
}

view Patience(customer: Customer) {
  live left = max(0, customer.patience_left)

  <span class="patience" class.short={@left < crowd.about_to_leave}>
    <span class="bar"><i style.width="{@left * 100 / customer.person.patience}%"></i></span>
    "{@left.ceil_div(ticks_per_second)} s"
  </span>
  if customer.is_offended() { <span class="grudge">"Passed over"</span> }
}

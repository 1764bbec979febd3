// Closing time: the till's receipt, who came in, and where the food went.
import extra/data_table
import ../art/portrait { Portrait }
import ../crowd
import ../game
import ../rules/line { Customer }
import ../rules/report { Account }
import ../rules/stock { Waste }
import ../words
import ./stars { Stars }

pub view Closing() {
  <div class="closing-time">
    <div class="summary">
      <Receipt/>
      if game.day.next() is some(next) {
        <button class="call" on.click={game.prepare(next)}>"On to {next.label}"</button>
      }
      <button on.click={game.prepare(game.day)}>"Try {game.day.label} again"</button>
    </div>
    <div class="details">
      <section class="panel">
        <h2>"Who came in"</h2>
        <ol>
          for customer in game.shop.line.customers { <Visitor customer={customer}/> }
        </ol>
      </section>
      <section class="panel">
        <h2>"Where every gram went"</h2>
        <Accounts/>
      </section>
    </div>
  </div>
}

view Receipt() {
  live totals = game.totals
  live stars = report.stars(game.day, @totals.takings())

  <section class="receipt">
    <h2 tabindex="-1" autofocus>"Closing time"</h2>
    <div class="rating"><Stars count={@stars}/></div>
    if report.goals(game.day).get(@stars) is some(goal) {
      <p>"The next star is at {words.money(goal)}."</p>
    }
    <dl>
      <Row label="Sales, {words.grams(@totals.grams_sold)}" figure={words.money(@totals.sales)}/>
      <Row label="Tips" figure={words.money(@totals.tips)}/>
      <Row
        label="Scraps, {words.grams(@totals.grams_scrapped)}"
        figure={words.money(-@totals.scrap_cost)}
      />
      for reason in Waste.all {
        grams = report.grams_wasted(game.shop.stock, reason)
        if grams > 0 {
          <Row class="part" label={reason.label} figure={words.grams(grams)}/>
        }
      }
      <Row class="total" label="Takings" figure={words.money(@totals.takings())}/>
    </dl>
    <dl>
      <Row label="Served" figure="{@totals.served}"/>
      <Row label="Walkouts" figure="{@totals.walkouts}"/>
      <Row label="Passed over" figure="{@totals.offended}"/>
    </dl>
  </section>
}

view Row(label: Str, figure: Str, ...div) {<div ...><dt>{label}</dt><dd>{figure}</dd></div>}

view Visitor(customer: Customer) {
  <li class.lost={customer.status is :walked_out}>
    <div class="cameo"><Portrait seed={customer.person.looks} mood={crowd.mood(customer)}/></div>
    <b>"{customer.number}. {customer.person.name}"</b>
    <span>
      if customer.status is :walked_out {
        "Walked out"
      } else {
        {words.money(customer.cents_paid() + customer.cents_tipped())}
      }
    </span>
    if customer.is_offended() {
      <small>"Passed by {words.numbers(customer.passed_over_by)}"</small>
    }
  </li>
}

view Accounts() {
  live columns = [
    data_table.column("name", "Piece"),
    data_table.column("sold", "Sold", numeric: true),
    data_table.column("scraps", "+ Scraps", numeric: true),
    data_table.column("remaining", "+ Remaining", numeric: true),
    data_table.column("starting", "= Starting weight", numeric: true),
  ]
  live table = data_table.table(report.accounts(game.shop.stock), account => account.name, @columns)

  <data_table.Table table={@table} label="Where every gram went">
    view cell(account, field) { {cell_text(account, field)} }
  </data_table.Table>
}

fn cell_text(account: Account, field: Str) -> Text {
  match field {
    "sold" => words.grams(account.sold)
    "scraps" => words.grams(account.scraps)
    "remaining" => words.grams(account.remaining)
    "starting" => words.grams(account.starting)
    else => account.name
  }
}

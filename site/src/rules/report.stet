// The day's figures, for the till and for closing time. Money is in cents.
import fields
import ./day { Day }
import ./food { Food, cents_for }
import ./piece { weigh }
import ./shop { Shop }
import ./stock { Scrap, Stock, Waste, grams_from }

pub data Totals {
  served: Int,
  walkouts: Int,
  offended: Int,
  grams_sold: Int,
  grams_scrapped: Int,
  sales: Int,
  tips: Int,
  scrap_cost: Int,
}

pub fn Totals.new(shop: Shop) -> Totals {
  claim 0 <= 100 * result.tips <= 40 * result.sales
  claim if result.served == 0 { result.sales == 0 }
  claim result.scrap_cost >= 0
  claim if shop.stock.is_bench_clear() {
    result.grams_sold + result.grams_scrapped == shop.stock.grams_cut()
  }

  claim if shop.is_over() { result.served + result.walkouts == shop.line.customers.size }

  customers = shop.line.customers
  Totals {
    served: customers.count(customer => customer.status is :served(_)),
    walkouts: customers.count(customer => customer.status is :walked_out),
    offended: customers.count(customer => customer.is_offended()),
    grams_sold: weigh(shop.stock.sold),
    grams_scrapped: scrapped(shop.stock, _ => true),
    sales: customers.sum(customer => customer.cents_paid()),
    tips: customers.sum(customer => customer.cents_tipped()),
    scrap_cost: Food.all.sum(food => scrap_cost(shop.stock, food)),
  }
}

pub fn Totals.takings(self) -> Int { @sales + @tips - @scrap_cost }

fn scrapped(stock: Stock, is_counted: fn(Scrap) -> Bool) -> Int {
  stock.scraps.sum(scrap => if is_counted(scrap) { scrap.slice.grams } else { 0 })
}

fn scrap_cost(stock: Stock, food: Food) -> Int {
  cents_for(scrapped(stock, scrap => scrap.slice.food == food), food.cost)
}

pub fn grams_wasted(stock: Stock, reason: Waste) -> Int {
  scrapped(stock, scrap => scrap.reason == reason)
}

// The takings that earn one, two and three stars.
pub fn goals(day: Day) -> List<Int> { [day.goal / 2, day.goal * 3 / 4, day.goal] }

pub fn stars(day: Day, takings: Int) -> Int { goals(day).count(goal => takings >= goal) }

expect [1999, 2000, 2999, 3000, 3999, 4000].map(cents => stars(:monday, cents))
  == [0, 1, 1, 2, 2, 3]

// Where a piece's grams went, once the bench has been cleared. Each figure is weighed by itself,
// and none is worked out from the others.
pub data Account { name: Text, sold: Int, scraps: Int, remaining: Int, starting: Int }
pub Account is fields.Fields

pub fn accounts(stock: Stock) -> List<Account> {
  claim result.size == stock.pieces.size
  claim if stock.is_bench_clear() {
    every row in result { row.sold + row.scraps + row.remaining == row.starting }
  }

  List.filled_by(stock.pieces.size, id => account(stock, id))
}

fn account(stock: Stock, id: Int) -> Account {
  claim result.sold == grams_from(id, stock.sold)
  claim result.starting == stock.pieces[id].starting_grams
  claim result.remaining == stock.pieces[id].remaining_grams
  claim if stock.is_bench_clear() {
    result.sold + result.scraps + result.remaining == result.starting
  }

  piece = stock.pieces[id]
  food = piece.shape.food
  Account {
    name: "{food.label} {1 + stock.pieces[..id].count(other => other.shape.food == food)}",
    sold: weigh(stock.sold.filter(slice => slice.piece_id == id)),
    scraps: scrapped(stock, scrap => scrap.slice.piece_id == id),
    remaining: piece.remaining_grams,
    starting: piece.starting_grams,
  }
}

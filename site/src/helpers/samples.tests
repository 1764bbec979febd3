// Items, people, parcels and days that several files' tests use.
import ../rules/day { Day }
import ../rules/food { Food }
import ../rules/item { Item, Tolerance }
import ../rules/line { Person }
import ../rules/piece { Slice }
import ../rules/ticket { Ticket }

pub fn slices(food: Food, thickness: Int, weights: [Int]) -> List<Slice> {
  weights.map(grams => Slice { piece_id: 0, food, thickness, grams, depth: 0.0, cut_at: 0 })
}

// An item of exactly this many slices, of 2 to 3 mm.
pub fn by_count(food: Food, count: Int) -> Item {
  Item {
    food,
    tolerances: [
      Tolerance { measure: :count, low: count, high: count },
      Tolerance { measure: :thickness, low: 4, high: 6 },
    ],
  }
}

// Each item that anyone asks for in the week, once.
pub fn all_items() -> List<Item> {
  var items = List<Item>()
  for day in Day.all {
    for seed in 0..100 {
      for arrival in day.arrivals(seed) {
        for item in arrival.person.ticket.items {
          if not items.has(item) { items.push(item) }
        }
      }
    }
  }

  items
}

pub fn asking_for(take items: List<Item>, patience: Int = 600) -> Person {
  Person { name: "Ada", looks: 0, ticket: Ticket { items }, patience }
}

pub fn wanting(food: Food, count: Int, patience: Int = 600) -> Person {
  asking_for([by_count(food, count)], patience: patience)
}

// The seed of one day, in the week that `?seed=` names in the address.
pub fn seed_of(day: Day, week: Int) -> Int { week * 6 + Int(day) }

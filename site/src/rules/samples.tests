// Orders and parcels that several files' tests use.
import ./food { Food }
import ./line { Person }
import ./order { Order, Tolerance }
import ./piece { Slice }

pub fn slices(food: Food, thickness: Int, weights: [Int]) -> List<Slice> {
  weights.map(grams => Slice { piece_id: 0, food, thickness, grams, depth: 0.0, cut_at: 0 })
}

// An order for exactly this many slices, of 2 to 3 mm.
pub fn by_count(food: Food, count: Int) -> Order {
  Order {
    food,
    tolerances: [
      Tolerance { measure: :count, low: count, high: count },
      Tolerance { measure: :thickness, low: 4, high: 6 },
    ],
  }
}

pub fn wanting(food: Food, count: Int, patience: Int = 600) -> Person {
  Person { name: "Ada", looks: 0, order: by_count(food, count), patience }
}

// Prices and costs are in cents for 100 g. The cost is what the shop loses on scraps.
pub table Food | label: Str | price: Int | cost: Int {
  ham          | "Ham"      | 280        | 140
  bacon        | "Bacon"    | 320        | 160
  cheese       | "Cheese"   | 300        | 150
}

// Scraps cost half their price.
claim every food: Food { food.cost > 0 and 2 * food.cost == food.price }

// Rounds to the nearest cent, with a half going up.
pub fn cents_for(grams: Int, cents_per_100_grams: Int) -> Int {
  spec hundredths = grams * cents_per_100_grams
  claim if hundredths >= 0 { hundredths - 50 < 100 * result <= hundredths + 50 }

  (grams * cents_per_100_grams + 50) / 100
}

expect cents_for(153, 280) == 428
expect cents_for(1, 150) == 2

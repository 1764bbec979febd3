// How figures are written on the page.
import ./rules/piece { layers_per_millimeter, millimeters }

pub fn money(cents: Int) -> Text {
  "{if cents < 0 { "−" } else { "" }}${cents.abs() / 100}.{(cents.abs() % 100).zero_pad(2)}"
}

expect [0, 1205, -7].map(money) == ["$0.00", "$12.05", "−$0.07"]

pub fn grams(weight: Int) -> Text { "{weight.with_commas()} g" }

// A thickness in millimeters, without the unit.
pub fn dial(layers: Int) -> Text {
  millimeters(layers).to_fixed(if layers % layers_per_millimeter == 0 { 0 } else { 1 })
}

expect [2, 5, 12].map(dial) == ["1", "2.5", "6"]

pub fn numbers(list: [Int]) -> Text {
  "{if list.size == 1 { "No." } else { "Nos." }} {list.map(number => "{number}").join(", ")}"
}

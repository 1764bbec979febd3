// How figures are written on the page.
import ./rules/item { Fault, Measure, Tolerance }
import ./rules/piece { layers_per_millimeter, millimeters }

pub fn money(cents: Int) -> Text {
  "{if cents < 0 { "−" } else { "" }}${cents.abs() / 100}.{(cents.abs() % 100).zero_pad(2)}"
}

expect [0, 1205, -7].map(money) == ["$0.00", "$12.05", "−$0.07"]

pub fn grams(weight: Int) -> Text { "{weight.with_commas()} g" }

// A thickness in millimeters, without the unit.
pub fn dial(layers: Int) -> Text {
  millimeters(layers).to_fixed(if layers % layers_per_millimeter == 0 { 0 } else { 1 })
}

expect [2, 5, 12].map(dial) == ["1", "2.5", "6"]

pub fn numbers(list: [Int]) -> Text {
  "{if list.size == 1 { "No." } else { "Nos." }} {list.map(number => "{number}").join(", ")}"
}

pub table measure(kind: Measure) -> Str {
  :weight    => "Weight"
  :count     => "Slices"
  :thickness => "Cut"
}

pub fn span(kind: Measure, low: Int, high: Int) -> Text {
  (from, to, unit) = match kind {
    :weight => ("{low}", "{high}", " g")
    :count => ("{low}", "{high}", "")
    :thickness => (dial(low), dial(high), " mm")
  }

  if low == high { "{from}{unit}" } else { "{from}–{to}{unit}" }
}

expect span(:thickness, 3, 6) == "1.5–3 mm" and span(:count, 4, 4) == "4"

pub fn tolerance(limit: Tolerance) -> Text { span(limit.measure, limit.low, limit.high) }

pub table complaint(fault: Fault) -> Str {
  :empty             => "Nothing there"
  :wrong_food        => "Wrong food"
  :mixed_foods       => "Mixed foods"
  :already_bagged    => "Already bagged"
  :under(:weight)    => "Too light"
  :over(:weight)     => "Too heavy"
  :under(:count)     => "Too few slices"
  :over(:count)      => "Too many slices"
  :under(:thickness) => "Too thin"
  :over(:thickness)  => "Too thick"
}

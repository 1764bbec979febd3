// Who comes in on each day of the week, when, and what they ask for.
import random { Rng }
import ./clock { closing_time, seconds }
import ./food { Food }
import ./item { Item, Tolerance }
import ./line { Person }
import ./slicer { longest_run, thickest, thinnest }
import ./ticket { Ticket }

// Patience is in seconds, `leeway` is how far off a weight may be in percent, and `goal` is the
// takings in cents that earn three stars.
pub table Day | label: Str  | customers: Int | patience: Int | leeway: Int | goal: Int {
  monday      | "Monday"    | 11             | 85            | 14          | 4000
  tuesday     | "Tuesday"   | 13             | 72            | 12          | 4800
  wednesday   | "Wednesday" | 15             | 65            | 11          | 5600
  thursday    | "Thursday"  | 18             | 60            | 10          | 6400
  friday      | "Friday"    | 21             | 58            | 9           | 6800
  saturday    | "Saturday"  | 25             | 55            | 8           | 7200
}

table two_item_tickets(day: Day) -> Int {
  :monday    => 0
  :tuesday   => 3
  :wednesday => 4
  else       => 5
}

pub fn Day.next(self) -> Day? { Day.all.get(Int(self) + 1) }

pub data Arrival { at: Int, person: Person }

const names: List<Text> = [
  "Ari", "Bo", "Chidi", "Dani", "Eden", "Fran", "Gabi", "Hao", "Indy", "Jun", "Kit", "Lupe", "Mika",
  "Noor", "Olu", "Pat", "Quinn", "Robin", "Sal", "Toni", "Umi", "Val", "Wen", "Xan", "Yuki", "Ziv",
]

// A ticket has two lines, about different things, and neither asks for what the slicer can't do.
spec fn is_reasonable(item: Item) -> Bool {
  item.tolerances.size == 2
    and item.tolerances[0].measure != item.tolerances[1].measure
    and every limit in item.tolerances {
      match limit.measure {
        :weight => limit.low > 0 and limit.high - limit.low >= 12
        :count => 1 <= limit.low <= limit.high <= longest_run
        :thickness => thinnest <= limit.low <= limit.high <= thickest
      }
    }
}

// The day's customers, earliest first. The same seed always brings the same ones.
pub fn Day.arrivals(self, seed: Int) -> List<Arrival> {
  claim every arrival in result {
    0 <= arrival.at < closing_time
      and arrival.person.patience >= seconds(47)
      and every item in arrival.person.ticket.items { is_reasonable(item) }
  }

  var rng = random.new(seed), arrivals = List<Arrival>()
  for index, name in rng.sample(names, @customers) {
    person = Person {
      name,
      looks: rng.below(1_000_000),
      ticket: Ticket { items: [generate_item(self, Food.all, edit rng)] },
      patience: seconds(@patience - 8 + rng.below(17)),
    }

    arrivals.push(Arrival { at: arrival_time(index, @customers, edit rng), person })
  }

  // These are drawn last, so they change nothing else that a seed brings.
  for index in rng.sample(List.filled_by(arrivals.size, index => index), two_item_tickets(self)) {
    arrivals[index].person = with_second_item(arrivals[index].person, self, edit rng)
  }

  arrivals.sorted_by(arrival => arrival.at)
}

fn with_second_item(person: Person, day: Day, edit rng: Rng) -> Person {
  first = person.ticket.items[0]
  second = generate_item(day, Food.all.filter(food => food != first.food), edit rng)
  Person {
    ..person,
    ticket: Ticket { items: [first, second] },
    patience: person.patience + seconds(20),
  }
}

// A few are at the door when it opens, and the rest come thickest around noon.
fn arrival_time(index: Int, count: Int, edit rng: Rng) -> Int {
  early = 2 + count / 8
  if index < early { return 0 }
  from_noon = (F64(index - early) + 0.3 + 0.6 * rng.float()) / F64(count - early) - 0.5
  share_of_day = 0.5 + 0.75 * from_noon + from_noon.powi(3)
  (share_of_day * F64(closing_time)).to_int_clamped(0, closing_time - 1)
}

fn generate_item(day: Day, foods: [Food], edit rng: Rng) -> Item {
  claim is_reasonable(result)

  food = foods[rng.below(foods.size)]
  tolerances = match rng.below(if day == :monday { 8 } else { 9 }) {
    0..=2 => [around(100 + 25 * rng.below(4), day), thickness(3 + rng.below(2), 3)]
    3..=5 => [count(4 + rng.below(4), 0), thickness(2 + rng.below(3), 2)]
    6..=7 => by_thickness(edit rng)
    else => by_count_and_weight(day, edit rng)
  }

  Item { food, tolerances }
}

fn by_thickness(edit rng: Rng) -> List<Tolerance> {
  layers = [2, 4, 6, 8, 10][rng.below(5)]
  [thickness(layers, 0), count(7 - layers / 2, 1)]
}

// These leave the thickness open, and the right one depends on how far the piece has tapered.
fn by_count_and_weight(day: Day, edit rng: Rng) -> List<Tolerance> {
  slices = 4 + rng.below(3)
  [count(slices, 0), around(20 * slices, day)]
}

fn around(grams: Int, day: Day) -> Tolerance {
  leeway = grams * day.leeway / 100
  Tolerance { measure: :weight, low: grams - leeway, high: grams + leeway }
}

fn count(low: Int, spread: Int) -> Tolerance {
  Tolerance { measure: :count, low, high: low + spread }
}

fn thickness(low: Int, spread: Int) -> Tolerance {
  Tolerance { measure: :thickness, low, high: low + spread }
}

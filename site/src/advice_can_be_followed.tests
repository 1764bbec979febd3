// Reads the advice all through days of random play, and tries each thing that it says to press.
import random { Rng }
import ./advice { advice }
import ./helpers/shop_steps { pass }
import ./rules/day { Day }
import ./rules/line { Customer }
import ./rules/move { Move }
import ./rules/shop { Shop }

// Each phrase that the advice may have, and the moves that would be doing as it says.
fn phrases(number: Int) -> List<(Text, List<Move>)> {
  [
    ("wrap it", [:wrap(number)]),
    ("weigh", [:weigh_one(0), :weigh_one(1), :weigh_one(2)]),
    ("from tray 1", [:weigh_one(0)]),
    ("from tray 2", [:weigh_one(1)]),
    ("from tray 3", [:weigh_one(2)]),
    ("scrap one", [:bin_tray(0), :bin_tray(1), :bin_tray(2)]),
    ("free a tray", [:bin_tray(0), :bin_tray(1), :bin_tray(2)]),
    ("scrap what's on the scale", [:bin_scale]),
    ("put some back", [:put_back]),
    ("swap a slice", [:put_back]),
    ("the dial", [:set_dial(2), :set_dial(3)]),
    ("press", [:run(12)]),
    ("can cut", [:run(1), :run(2)]),
    ("ham. click it", [:clamp(:ham)]),
    ("bacon. click it", [:clamp(:bacon)]),
    ("cheese. click it", [:clamp(:cheese)]),
    ("ham is down to its heel. there's a fresh piece", [:clamp(:ham)]),
    ("bacon is down to its heel. there's a fresh piece", [:clamp(:bacon)]),
    ("cheese is down to its heel. there's a fresh piece", [:clamp(:cheese)]),
    ("another ticket", []),
    ("wait until your hands are free", []),
    ("look along the line", []),
  ]
}

// A move that isn't possible does nothing, and its control is disabled or not there.
fn works(shop: Shop, move: Move) -> Bool {
  var after = copy shop
  move.make(edit after)
  after != shop
}

// The phrases in this customer's advice, and whether each can be followed.
fn try_advice(shop: Shop, recipient: Customer) -> List<(Text, Bool)> {
  said = advice(shop, recipient).lower_ascii()
  found = phrases(recipient.number).filter(((phrase, _)) => said.contains(phrase))

  // New advice needs a phrase in the list.
  expect not found.is_empty()
  found.map(((phrase, moves)) => {
    if phrase == "another ticket" { return (phrase, shop.line.waiting().size > 1) }
    (phrase, moves.is_empty() or moves.any(move => works(shop, move)))
  })
}

// Most runs are of one slice, so that the trays soon hold three thicknesses.
fn random_move(shop: Shop, edit rng: Rng) -> Move {
  first = shop.line.waiting().first() else return :run(0)
  match rng.below(24) {
    0 => :clamp(shop.unfilled(first)[0].food)
    1..=7 => :set_dial(2 + rng.below(11))
    8..=14 => :run(1)
    15..=16 => :run(rng.below(13))
    17..=18 => :weigh_one(rng.below(3))
    19 => :weigh_all(rng.below(3))
    20 => :bin_tray(rng.below(3))
    21 => :put_back
    22 => :bin_scale
    else => :wrap(first.number)
  }
}

// After each move, any of those who are waiting may be the recipient.
fn play_at_random(look: fn(Shop, Customer)) {
  for seed in 0..60 {
    var rng = random.new(seed), shop = Shop(seed, Day.all[seed % 6].arrivals(seed))
    while not shop.is_over() {
      random_move(shop, edit rng).make(edit shop)
      pass(edit shop, rng.below(8))
      for recipient in shop.line.waiting() { look(shop, recipient) }
    }
  }
}

test "whatever the advice says to press is there, and enabled" {
  set_time_limit(120s)
  var heard = Set<Text>(), broken = Set<Text>()
  play_at_random((shop, recipient) => {
    for (phrase, can_be_followed) in try_advice(shop, recipient) {
      heard.add(phrase)
      if not can_be_followed { broken.add(phrase) }
    }
  })

  expect broken == Set<Text>()

  // A phrase that's been reworded would otherwise go unchecked.
  expect phrases(1).filter(((phrase, _)) => not heard.has(phrase)) == []
}

test "the advice says that a parcel fits exactly when it does, and isn't being wrapped" {
  set_time_limit(120s)
  play_at_random((shop, recipient) => {
    fits = shop.refusal(recipient) is none and shop.wrapping_for() is none
    expect advice(shop, recipient).starts_with("That fits No. {recipient.number}'s ticket.") == fits
  })
}

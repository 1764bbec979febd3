import ../helpers/samples { wanting }
import ../helpers/shop_steps { cut, grams_bought, pass, serve, shop_with }
import ./move { Move }
import ./piece { weigh }

test "a clean blade only needs clamping, and a change of food needs wiping first" {
  var shop = shop_with([])
  cut(edit shop, :ham, 2)
  expect shop.now == 10 + 2 * 8
  cut(edit shop, :ham, 1)
  expect shop.now == 26 + 8
  cut(edit shop, :cheese, 1)
  expect shop.now == 34 + 40 + 10 + 8
}

test "a change of mind during a wipe doesn't restart it, and drops the run" {
  var shop = shop_with([])
  cut(edit shop, :ham, 1)
  shop.clamp(:bacon)
  shop.run(5)
  pass(edit shop, 30)
  shop.clamp(:cheese)
  pass(edit shop, 20)
  expect shop.chore is none and shop.slicer == Slicer { food: :cheese }
}

test "the slicer runs during a wrap, but your hands and the scale are taken" {
  var shop = shop_with([wanting(:ham, 2)])
  cut(edit shop, :ham, 2)
  shop.weigh_all(0)
  shop.wrap(1)
  shop.run(2)
  pass(edit shop, 16)
  shop.weigh_one(0)
  shop.weigh_all(0)
  shop.put_back()
  shop.bin_scale()
  shop.clamp(:bacon)
  shop.wrap(1)
  pass(edit shop, 9)
  expect shop.stock.sold.size == 2 and shop.stock.trays[0].size == 2
  expect shop.slicer.food == :ham
}

test "the slicer waits for a free tray" {
  var shop = shop_with([])
  for food in Food.all { cut(edit shop, food, 1) }
  shop.set_dial(9)
  shop.run(1)
  pass(edit shop, 20)
  expect shop.is_stalled()
  shop.bin_tray(0)
  pass(edit shop, 8)
  expect shop.stock.trays[0].map(slice => slice.thickness) == [9]
}

test "a piece that runs out stops the slicer, and the next one needs no wipe" {
  var shop = shop_with([])
  shop.set_dial(12)
  for _ in 0..2 { cut(edit shop, :ham, 12) }
  expect shop.slicer.food is none and shop.stock.scraps.map(scrap => scrap.reason) == [:heel]
  shop.clamp(:ham)
  expect shop.chore == :clamping
}

test "a refused parcel is scrapped, and the customer can still be served" {
  var shop = shop_with([wanting(:ham, 2)])
  for count in [1, 2] {
    cut(edit shop, :ham, count)
    serve(edit shop, 1)
  }

  expect shop.stock.scraps.map(scrap => scrap.reason) == [:refused] and shop.stock.sold.size == 2
}

test "a slice dries out after 25 seconds" {
  var shop = shop_with([])
  cut(edit shop, :ham, 1)
  pass(edit shop, 249)
  expect shop.stock.scraps.is_empty()
  shop.tick()
  expect shop.stock.scraps.map(scrap => scrap.reason) == [:dried]
}

test "the day goes on after the door shuts, until the last customer has gone" {
  var shop = shop_with([wanting(:ham, 1, patience: 5000)])
  pass(edit shop, 1900)
  expect shop.is_door_shut() and not shop.is_over()
  cut(edit shop, :ham, 1)
  cut(edit shop, :bacon, 1)
  serve(edit shop, 1)
  expect shop.is_over() and shop.stock.scraps.map(scrap => scrap.reason) == [:unsold]
}

test "whatever is pressed, customers get just what the stock counts as sold" (
  moves: List<(Move, u8)>,
) {
  var shop = shop_with([wanting(:ham, 1, patience: 5000), wanting(:ham, 2, patience: 5000)])
  cut(edit shop, :ham, 2)
  for (move, pause) in moves {
    move.make(edit shop)
    pass(edit shop, pause % 40)
    expect shop.line.customers.sum(customer => grams_bought(customer)) == weigh(shop.stock.sold)
  }
}

fn second_ham_after(foods: [Food]) -> Int {
  var shop = shop_with([])
  shop.set_dial(12)
  for food in foods {
    for _ in 0..2 { cut(edit shop, food, 12) }
  }

  expect shop.stock.pieces.size == 5
  shop.stock.open_piece(:ham).starting_grams
}

test "two friends get the same second ham, though one of them finishes the bacon first" {
  expect second_ham_after([:ham, :bacon]) == second_ham_after([:bacon, :ham])
}

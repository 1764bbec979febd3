import random

fn generated(food: Food, seed: Int) -> Piece {
  var rng = random.new(seed)
  Piece.generate(food, edit rng)
}

fn slice_up(take piece: Piece, thickness: Size) -> List<Int> {
  var rest = piece, weights = List<Int>()
  while not rest.is_down_to_heel() { weights.push(rest.cut(thickness)) }
  weights
}

test "a piece weighs about what a real one would" (food: Food, seed: u32) {
  expect 450 <= generated(food, seed).starting_grams <= 1500
}

test "slices at one setting get much lighter toward the tail" (food: Food, seed: u32) {
  weights = slice_up(generated(food, seed), 8)
  expect (weights.last() else 0) * 10 < (weights.max() else 0) * 6
  expect Set.of(weights).size * 2 > weights.size
}

test "a piece whose slices would mostly tie is drawn again" {
  (food, seed) = each((Food.cheese, 1552), (Food.bacon, 17572))
  var rng = random.new(seed)
  first = slice_up(Piece(Shape.generate(food, edit rng)), 8)
  expect Set.of(first).size * 2 <= first.size
  kept = slice_up(generated(food, seed), 8)
  expect Set.of(kept).size * 2 > kept.size
}

test "a slice weighs what its shape says, to the gram" (food: Food, seed: u32) {
  var piece = generated(food, seed)
  _ = piece.cut(60)
  var exact = 0.0
  for depth in [30.0, 30.5, 31.0, 31.5] { exact += piece.shape.grams_per_millimeter(depth) / 2.0 }
  expect F64(piece.cut(4)).is_near(exact, 1.0)
}

test "the pattern differs between pieces, and along each one" {
  food = each(Food.ham, Food.bacon, Food.cheese)
  (first, second) = (generated(food, 1).shape, generated(food, 2).shape)
  expect first.patches(20.0) != second.patches(20.0)
  expect first.patches(20.0) != first.patches(22.0)
}

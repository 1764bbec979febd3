import ./piece { weigh }
import ./shape { Shape }

fn tray_sizes(stock: Stock) -> List<Int> { stock.trays.map(tray => Int(tray.size)) }

test "slices that are alike share a tray, and a fourth kind isn't cut" {
  var stock = Stock(1)
  for (food, thickness) in [(Food.ham, 4), (Food.ham, 6), (Food.ham, 4), (Food.bacon, 4)] {
    stock.cut(food, thickness, 0)
  }

  expect tray_sizes(stock) == [2, 1, 1]
  stock.cut(:cheese, 4, 0)
  expect tray_sizes(stock) == [2, 1, 1]
  expect stock.open_piece(:cheese).depth() == 0.0
}

test "a slice goes back to a tray only if there's one for it" {
  var stock = Stock(1)
  stock.cut(:ham, 4, 0)
  stock.weigh_all(0)
  for thickness in 5..=7 { stock.cut(:ham, thickness, 0) }
  stock.put_back()
  expect stock.scale.size == 1

  stock.scrap_tray(1, :binned)
  stock.put_back()
  expect stock.scale.is_empty() and stock.trays[1].map(slice => slice.thickness) == [4]
}

test "only the old slices on a tray dry out" {
  var stock = Stock(1)
  for now in [10, 20, 21] { stock.cut(:ham, 4, now) }
  stock.scrap_dried(20)
  expect stock.trays[0].map(slice => slice.cut_at) == [21]
  expect stock.scraps.map(scrap => scrap.reason) == [:dried, :dried]
}

test "a replaced piece is all in its slices and its heel" {
  var stock = Stock(1)
  while not stock.open_piece(:bacon).is_down_to_heel() { stock.cut(:bacon, 9, 0) }
  stock.replace_piece(:bacon, 0)
  expect stock.open_id(:bacon) == 3 and stock.pieces[1].remaining_grams == 0
  expect weigh(stock.trays[0]) + stock.scraps[0].slice.grams == stock.pieces[1].starting_grams
}

test "each bag is sold or scrapped by itself, and none dries out" {
  var stock = Stock(1)
  for (number, food) in [(7, Food.ham), (2, Food.bacon), (4, Food.cheese)] {
    stock.cut(food, 4, 0)
    stock.weigh_all(0)
    stock.bag_scale(number)
  }

  stock.scrap_dried(1000)
  expect stock.scale.is_empty() and stock.scraps.is_empty()
  stock.cut(:cheese, 4, 0)
  stock.weigh_all(0)
  stock.scrap_bags([2])
  stock.sell(7)
  expect stock.scraps.map(scrap => (scrap.slice.food, scrap.reason)) == [(:bacon, :left_behind)]
  expect stock.sold.map(slice => slice.food) == [:ham, :cheese] and stock.bags.keys() == [4]
}

type Work = cut(Food, layers: u8) | finish(Food)
type Shift = List<Work> where it.size <= 20

fn shapes_of(stock: Stock, food: Food) -> List<Shape> {
  stock.pieces.map(piece => piece.shape).filter(shape => shape.food == food)
}

test "the seed alone decides each food's pieces, and no two are alike" (seed: u32, shift: Shift) {
  var stock = Stock(seed)
  for now, work in shift {
    match work {
      :cut(food, layers) => if layers <= stock.open_piece(food).remaining_layers() {
        stock.cut(food, layers, now)
      }
      :finish(food) => stock.replace_piece(food, now)
    }
  }

  for food in Food.all {
    shapes = shapes_of(stock, food)
    var alone = Stock(seed)
    for _ in 1..shapes.size { alone.replace_piece(food, 0) }
    expect shapes == shapes_of(alone, food)
    expect shapes.all(shape => shapes.count(other => other == shape) == 1)
  }
}

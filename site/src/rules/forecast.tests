import ../helpers/shop_steps { cut, shop_with }
import ./slicer { Thickness }

test "the next slice is the one that then falls" (food: Food, first: Thickness, second: Thickness) {
  var shop = shop_with([])
  for thickness in [first, second] {
    shop.set_dial(thickness)
    foreseen = next_slice(shop, food)
    cut(edit shop, food, 1)
    shop.weigh_one(0)
    expect shop.stock.scale.last() == Slice { ..foreseen, cut_at: shop.now }
  }
}

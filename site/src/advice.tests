// Which item of a two-item ticket the advice goes by.
import ./helpers/samples { asking_for, by_count }
import ./helpers/shop_steps { cut, cut_and_weigh, serve, shop_with }
import ./rules/food { Food }

fn ham_and_bacon() -> Shop {
  shop_with([asking_for([by_count(:ham, 2), by_count(:bacon, 3)])])
}

fn advice_for_first(shop: Shop) -> Text { advice(shop, shop.line.customers[0]) }

fn food_in_hand(shop: Shop) -> Food { shop.item_in_hand(shop.line.customers[0]).food }

test "of two items, the one on the scale counts, else the one that's clamped, else the first" {
  var shop = ham_and_bacon()
  cut(edit shop, :cheese, 1)
  expect advice_for_first(shop).starts_with("No. 1 wants ham.")
  shop.weigh_all(0)
  expect food_in_hand(shop) == :ham and advice_for_first(shop).starts_with("Wrong food for No. 1.")
  cut(edit shop, :bacon, 1)
  expect food_in_hand(shop) == :bacon

  shop.bin_scale()
  shop.weigh_all(0)
  cut(edit shop, :ham, 1)
  expect advice_for_first(shop).starts_with("No. 1 wants bacon.")
  shop.weigh_all(0)
  expect food_in_hand(shop) == :bacon
    and advice_for_first(shop).starts_with("Mixed foods for No. 1.")
}

test "the advice passes by a bagged item, though its food is clamped or on the scale" {
  var shop = ham_and_bacon()
  cut(edit shop, :ham, 2)
  serve(edit shop, 1)
  cut(edit shop, :ham, 2)
  expect advice_for_first(shop).starts_with("No. 1 wants bacon.")
  shop.weigh_all(0)
  expect food_in_hand(shop) == :bacon
  expect advice_for_first(shop).starts_with("Already bagged for No. 1. Put some back")
}

test "the advice doesn't send you to another ticket when there's only one" {
  var shop = ham_and_bacon()
  cut_and_weigh(edit shop, :cheese, 1)
  expect advice_for_first(shop) == "Wrong food for No. 1. Put some back."
}

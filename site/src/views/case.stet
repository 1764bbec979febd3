// The chilled case, where a piece is picked for the slicer.
import ../art/foods { Joint }
import ../game
import ../rules/clock { ticks_per_second }
import ../rules/food { Food }
import ../rules/shop { Chore }
import ../words

pub view Case() {
  <section class="case" aria-label="The case">
    for food in Food.all { <Shelf food={food}/> }
  </section>
}

view Shelf(food: Food) {
  live piece = game.shop.stock.open_piece(food)
  live is_clamped = game.shop.slicer.food == food
  live ticks = game.shop.ticks_to_change(food)

  <button
    class="plain shelf {food.name}"
    aria-label="Clamp the {food.name}"
    aria-pressed={@is_clamped}
    disabled={not game.shop.can_clamp(food)}
    on.click={game.play(:clamp(food))}
  >
    <strong>{food.label}</strong>
    <span class="weight">{words.grams(@piece.remaining_grams)}</span>
    <span class="picture">
      <svg viewBox="-262 -140 340 165" aria-hidden="true">
        <path class="board" d="M-252 19h212l106 -34h-212z"/>
        <Joint shape={@piece.shape} depth={@piece.depth()}/>
      </svg>
    </span>
    <small>
      if @is_clamped {
        "On the slicer"
      } else {
        if @ticks > Chore.clamping.ticks { "Wipe and clamp" } else { "Clamp" }
        " · {@ticks.ceil_div(ticks_per_second)} s"
      }
    </small>
  </button>
}

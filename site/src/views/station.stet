// The slicer, with its dial and its keypad.
import ../art/machine { Machine }
import ../game
import ../rules/food { Food }
import ../rules/forecast { next_slice, suited }
import ../rules/shop { Shop }
import ../rules/slicer { Thickness, longest_run, thickest, thinnest }
import ../words

pub view Station() {
  live slicer = game.shop.slicer
  live piece = @slicer.food.map(food => copy game.shop.stock.open_piece(food))

  <section class="panel station" aria-label="The slicer">
    <header>
      <strong class="activity" class.stalled={game.shop.is_stalled()}>{activity(game.shop)}</strong>
      if @slicer.food is some(food) { <span class="forecast">{forecast(game.shop, food)}</span> }
    </header>
    <div class="picture">
      <Machine
        slicer={@slicer}
        piece={@piece}
        chore={game.shop.chore}
        is_cutting={game.shop.is_cutting()}
      />
    </div>
    <Dial thickness={@slicer.thickness}/>
    <Keypad slices_to_cut={@slicer.slices_to_cut} is_loaded={@piece is not none}/>
  </section>
}

fn activity(shop: Shop) -> Text {
  food = shop.slicer.food else return "Nothing is clamped"
  if shop.chore == :wiping { return "Wiping the blade…" }
  if shop.chore == :clamping { return "Clamping the {food.name}…" }
  if shop.is_stalled() { return "No tray is free" }
  if shop.is_running() {
    "Slicing, {shop.slicer.slices_to_cut} to go"
  } else {
    "{food.label} is ready"
  }
}

fn forecast(shop: Shop, food: Food) -> Text {
  slice = next_slice(shop, food)
  numbers = suited(shop, slice)
  whom = if numbers.is_empty() { "nobody" } else { words.numbers(numbers) }
  "Next slice {words.grams(slice.grams)} · suits {whom}"
}

view Dial(thickness: Thickness) {
  <div class="control">
    <label for="dial">"Dial" <b>"{words.dial(thickness)} mm"</b></label>
    <div class="dial">
      <input
        id="dial"
        type="range"
        aria-label="Dial"
        aria-valuetext="{words.dial(thickness)} millimeters"
        min={thinnest}
        max={thickest}
        value={thickness}
        disabled={game.shop.is_cutting()}
        on.input={game.play(:set_dial(value))}
      />
      <div class="marks" aria-hidden="true">
        for mark in thinnest..=thickest {
          <span class.set={mark == thickness}>{words.dial(mark)}</span>
        }
      </div>
    </div>
  </div>
}

view Keypad(slices_to_cut: Int, is_loaded: Bool) {
  <div class="control">
    if slices_to_cut > 0 {
      <button class="stop" on.click={game.play(:run(0))}>"Stop"</button>
    } else {
      <span>"Slices" <b>"to cut"</b></span>
    }
    <div class="keypad">
      for count in 1..=longest_run {
        <button
          aria-label="Cut {count}"
          class.lit={count <= slices_to_cut}
          disabled={not is_loaded}
          on.click={game.play(:run(count))}
        >
          "{count}"
        </button>
      }
    </div>
  </div>
}

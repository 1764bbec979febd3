// The trays, where cut slices wait to be weighed.
import icons { Icon }
import ../art/weighing { Shingles }
import ../game
import ../rules/clock { seconds, ticks_per_second }
import ../rules/piece { weigh }
import ../rules/stock { TrayNumber, tray_count }
import ../words

pub view Trays() {
  <section class="trays" aria-label="The trays" tabindex="-1">
    for tray in 0..tray_count { <Tray tray={tray}/> }
  </section>
}

view Tray(tray: TrayNumber) {
  live slices = game.shop.stock.trays[tray]
  live ticks_left = game.shop.ticks_until_dry(tray)

  if @slices.first() is some(slice) {
    <div class="tray">
      <p class="contents">
        <b>"{@slices.size} × {words.dial(slice.thickness)} mm {slice.food.name}"</b>
        <span>{words.grams(weigh(@slices))}</span>
      </p>
      <div class="picture" class.drying={@ticks_left <= seconds(8)}>
        <svg viewBox="-160 -48 320 102" aria-hidden="true">
          <Shingles slices={@slices} pieces={game.shop.stock.pieces}/>
        </svg>
        <small>"Dry in {@ticks_left.ceil_div(ticks_per_second)} s"</small>
      </div>
      <Buttons tray={tray}/>
    </div>
  } else {
    <div class="tray bare">"Tray {tray + 1}"</div>
  }
}

view Buttons(tray: TrayNumber) {
  <div class="buttons">
    <button
      aria-label="Weigh 1 from tray {tray + 1}"
      disabled={not game.shop.is_scale_free()}
      on.click={game.play(:weigh_one(tray))}
    >
      "Weigh 1"
    </button>
    <button
      aria-label="Weigh all of tray {tray + 1}"
      disabled={not game.shop.is_scale_free()}
      on.click={game.play(:weigh_all(tray))}
    >
      "All"
    </button>
    <button aria-label="Scrap tray {tray + 1}" on.click={game.play(:bin_tray(tray))}>
      <Icon name={icons.trash}/>
    </button>
  </div>
}

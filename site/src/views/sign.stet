// The sign over the counter, with the clock and the till.
import icons { Icon }
import ../game
import ../rules/clock { closing_time, time_of_day }
import ../sound
import ../words

pub view Sign() {
  <header class="sign">
    <h1>"One Slicer, " <em>"Long Line"</em></h1>
    <dl>
      <div class="clock">
        <dt>
          if game.shop.is_door_shut() {
            "Door shut"
          } else {
            "{game.day.label} till {time_of_day(closing_time)}"
          }
        </dt>
        <dd>{time_of_day(game.shop.now)}</dd>
      </div>
      <div><dt>"In line"</dt><dd>"{game.waiting.size}"</dd></div>
      <div><dt>"Walkouts"</dt><dd>"{game.totals.walkouts}"</dd></div>
      <div><dt>"Scraps"</dt><dd>{words.grams(game.totals.grams_scrapped)}</dd></div>
      <div class="till"><dt>"Takings"</dt><dd>{words.money(game.totals.takings())}</dd></div>
    </dl>
    <div class="switches">
      <button aria-label="Sound" aria-pressed={sound.is_on} on.click={sound.toggle()}>
        <Icon name={if sound.is_on { icons.volume_2 } else { icons.volume_x }}/>
      </button>
      <button disabled={game.phase != :serving} on.click={game.pause()}>
        <Icon name={icons.pause}/>"Pause"
      </button>
    </div>
  </header>
}

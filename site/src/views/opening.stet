// Before the shop opens: how to play, and which day.
import ../art/foods { Joint }
import ../game
import ../rules/day { Day }
import ../rules/food { Food }
import ../rules/report
import ../saved
import ../words
import ./stars { Stars }

table outlook(day: Day) -> Str {
  :monday    => "A gentle start, and nobody is in a hurry."
  :tuesday   => "Some now ask for a slice count and a weight at once."
  :wednesday => "Try cutting for two tickets before you wipe the blade."
  :thursday  => "It's market day, and the lunch rush reaches the door."
  :friday    => "You'll be lucky to serve them all in turn."
  :saturday  => "The whole town is in, and they're watching the scale."
}

pub view Opening() {
  <div class="panel opening">
    <div class="pitch">
      <h2>"Every joint tapers. Every gram counts."</h2>
      <Spread/>
      <Instructions/>
    </div>
    <div class="week">
      <div class="days" role="group" aria-label="Day">
        for day in Day.all {
          <button
            aria-label={day.label}
            aria-pressed={game.day == day}
            on.click={game.prepare(day)}
          >
            <b>{day.label}</b>
            <Stars count={report.stars(day, saved.best(day) else 0)}/>
            <small>
              if saved.best(day) is some(best) {
                "Best {words.money(best)}"
              } else {
                "{day.customers} customers"
              }
            </small>
          </button>
        }
      </div>
      <p>"{outlook(game.day)} Take {words.money(game.day.goal)} for three stars."</p>
      if game.day == :tuesday {
        <p>
          <b>"Some want two foods. "</b>
          "Wrap each by itself. The first waits in their bag, and the second makes the sale. "
          "If they walk out, the bag is scrapped."
        </p>
      }
      <button class="call" autofocus on.click={game.open()}>"Open the shop"</button>
    </div>
  </div>
}

view Spread() {
  <div class="picture">
    <svg viewBox="-250 -140 900 170" role="img" aria-label="Today's ham, bacon and cheese">
      <path class="board" d="M-240 22h790l90 -40h-790z"/>
      for food in Food.all {
        <g transform="translate({Int(food) * 272} 0)">
          <Joint shape={game.shop.stock.open_piece(food).shape} depth={0.0}/>
        </g>
      }
    </svg>
  </div>
}

pub view Instructions() {
  <ol>
    <li><b>"Clamp a piece. "</b>"Changing foods means wiping the blade first."</li>
    <li>
      <b>"Set the dial and cut. "</b>"The slicer runs by itself, but slices dry out on the trays."
    </li>
    <li><b>"Weigh and wrap. "</b>"A parcel that's outside its ticket is refused and scrapped."</li>
    <li>
      <b>"Combine orders. "</b>
      "It saves wipes, but anyone you pass over loses patience and won't tip."
    </li>
  </ol>
}

// What hangs at the end of the counter. The line stops short of the prices and the number display.
import ../game
import ../rules/food { Food }
import ../words

pub view Wall() {
  <svg class="wall" viewBox="0 0 400 286" role="group" aria-label="The back wall">
    for index, length in [58, 76, 50, 68] key index {
      <g transform="translate({24 + index * 30} 0)">
        <path class="cord" d="M0 0v36"/>
        <rect class="salami" x="-9" y="34" width="18" height={length} rx="9"/>
        <path class="cord" d="M-9 48l18 5m-18 9l18 5"/>
      </g>
    }
    <rect class="slate" x="220" y="28" width="170" height="94" rx="4"/>
    <text class="caption" x="305" y="49">"Per 100 g"</text>
    for food in Food.all {
      <g class="price" transform="translate(0 {71 + Int(food) * 19})">
        <text x="238">{food.label}</text>
        <text x="372" text-anchor="end">{words.money(food.price)}</text>
      </g>
    }
    <rect class="display" x="251" y="174" width="108" height="78" rx="8"/>
    <text class="caption" x="305" y="194">"Now serving"</text>
    <text class="digits" x="305" y="238">{game.recipient?.number.zero_pad(2) else "--"}</text>
    <path class="stub" d="M149 88h20v24l-10 8l-10 -8z"/>
    <path class="dispenser" d="M144 94v-24a27 27 0 1 1 27 27h-27z"/>
    <circle class="stub" cx="171" cy="70" r="9"/>
  </svg>
}

// The slicer. The carriage slides the piece behind the blade, and the slice peels off in front.
import ../rules/food { Food }
import ../rules/piece { Piece }
import ../rules/shop { Chore }
import ../rules/slicer { Slicer }
import ./foods { Face, Joint, Upright, facing_right, stretch }

pub view Machine(slicer: Slicer, piece: Piece?, chore: Chore?, is_cutting: Bool) {
  <svg viewBox="0 0 600 290" aria-hidden="true" class.cutting={is_cutting}>
    <linearGradient id="steel" x2="1" y2="1">
      <stop offset="0" stop-color="#ffffff"/>
      <stop offset="0.4" stop-color="#b9c3c8"/>
      <stop offset="0.55" stop-color="#f1f5f6"/>
      <stop offset="1" stop-color="#8d999f"/>
    </linearGradient>
    <Flywheel/>
    <Base thickness={slicer.thickness} slices_to_cut={slicer.slices_to_cut}/>
    <g transform="translate(285 196)">
      <Carriage piece={if chore == :wiping { none } else { piece }}/>
      <Blade residue={slicer.residue} is_being_wiped={chore == :wiping}/>
      if is_cutting and piece is some(joint) {
        <g class="falling">
          <Upright shape={joint.shape} depth={joint.depth()}>
            <Face shape={joint.shape} depth={joint.depth()}/>
          </Upright>
        </g>
      }
    </g>
  </svg>
}

view Flywheel() {
  <g transform="translate(516 104)">
    <path class="enamel dark" d="M-12 0h24l16 80h-56z"/>
    <g class="wheel">
      for spoke in 0..6 {
        <path class="spoke" d="M0 0C22 -14 -16 -36 0 -56" transform="rotate({spoke * 60})"/>
      }
      <circle class="tire" r="58"/>
      <circle class="pinstripe" r="58"/>
      <circle class="brass" r="11"/>
    </g>
  </g>
}

view Base(thickness: Int, slices_to_cut: Int) {
  <ellipse class="shadow" cx="300" cy="283" rx="296" ry="7"/>
  <path class="iron" d="M40 270h52l-6 14h-40zM508 270h52l-6 14h-40z"/>
  <path class="enamel dark" d="M8 228L150 166H566q26 0 26 22V236H8z"/>
  <path class="rail" d="M62 220l150 -48M196 220l150 -48"/>
  <path class="steel" d="M372 221l84 -33h132v33z"/>
  <rect class="enamel" x="6" y="224" width="588" height="50" rx="12"/>
  <rect class="pinstripe" x="14" y="231" width="572" height="36" rx="7"/>
  <text class="maker" x="300" y="256">"Longline & Sons"</text>
  <g transform="translate(76 248)">
    <circle class="brass" r="28"/>
    <g class="knob" style.rotate="{(thickness - 7) * 26}deg">
      <circle class="iron" r="21"/>
      <path class="pointer" d="M0 -5v-12"/>
    </g>
  </g>
  <rect class="iron" x="494" y="235" width="58" height="28" rx="5"/>
  <text class="counter" x="523" y="257">{slices_to_cut.zero_pad(2)}</text>
}

view Carriage(piece: Piece?) {
  <g class="carriage">
    <path class="iron" d="M-262 19h209l106 -34v6l-106 34h-209z"/>
    <path class="steel" d="M-262 19h209l106 -34h-209z"/>
    if piece is some(joint) {
      <g transform="translate({(joint.depth() - F64(joint.shape.length)) * stretch - 3.0} 0)">
        <path class="rail" d="M0 -40h-48m0 -14v28"/>
        <rect
          class="steel"
          transform={facing_right}
          x="-60"
          y="-88"
          width="120"
          height="88"
          rx="12"
        />
      </g>
      <g class="clamped" key={joint.shape.food}>
        <Joint shape={joint.shape} depth={joint.depth()}/>
      </g>
    }
  </g>
}

view Blade(residue: Food?, is_being_wiped: Bool) {
  <g transform="{facing_right} translate(168 -68)">
    <path class="enamel" d="M0 -92a92 92 0 0 1 92 92v88h-92z"/>
    <circle class="steel" r="83"/>
    <g class="disc"><circle class="grooves" r="72"/><circle class="grooves" r="44"/></g>
    if residue is some(food) {
      <g class="smear {food.name}" class.fading={is_being_wiped}>
        <g class="disc"><circle r="74"/><circle r="60"/></g>
      </g>
    }
    <circle class="brass" r="15"/>
    if is_being_wiped {
      <g class="cloth">
        <path d="M14 -34q30 -12 62 2q10 32 -2 64q-32 10 -62 -2q-8 -32 2 -64z"/>
        <path class="stripes" d="M26 -36v69M62 -35v68M12 -20h66M10 18h68"/>
      </g>
    }
  </g>
}

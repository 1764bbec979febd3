// Slices lying on paper, and the scale that they're weighed on.
import ../rules/item { Tolerance }
import ../rules/piece { Piece, Slice, weigh }
import ./foods { Face }

const full_scale_grams = 250

// The needle swings this far to each side.
const widest_degrees = 50.0

// Slices fanned out from left to right, around the origin.
pub view Shingles(slices: List<Slice>, pieces: List<Piece>) {
  live gap = min(26.0, 150.0 / F64(max(1, slices.size)))

  for index, slice in slices key "{slice.piece_id} {slice.depth}" {
    across = (F64(index) - F64(slices.size - 1) / 2.0) * @gap
    <g class="slice" style.translate="{across}px {across * -0.06}px">
      <g transform="translate(0 {slice.thickness}) skewX(-18) scale(1 0.6)">
        <Face shape={pieces[slice.piece_id].shape} depth={slice.depth}/>
      </g>
      <g transform="skewX(-18) scale(1 0.6)">
        <Face shape={pieces[slice.piece_id].shape} depth={slice.depth}/>
      </g>
    </g>
  }
}

fn degrees(grams: Int) -> F64 {
  (2.0 * F64(min(grams, full_scale_grams + 8)) / F64(full_scale_grams) - 1.0) * widest_degrees
}

fn on_arc(grams: Int, radius: F64) -> Text {
  angle = degrees(grams).to_radians()
  "{(radius * angle.sin()).to_fixed(1)} {(-radius * angle.cos()).to_fixed(1)}"
}

// A fan scale, with the wanted weight marked in green.
pub view FanScale(slices: List<Slice>, pieces: List<Piece>, wanted: Tolerance?, is_wrapping: Bool) {
  <svg viewBox="0 0 300 226" aria-hidden="true">
    <g transform="translate(150 152)">
      <path class="housing" d="M-30 10L-122 -76A144 144 0 0 1 122 -76L30 10z"/>
      if wanted is some(band) {
        <path
          class="wanted"
          d="M{on_arc(band.low, 125.0)}A125 125 0 0 1 {on_arc(band.high, 125.0)}"
        />
      }
      <Graduations/>
      <path
        class="needle"
        d="M-3 0L0 -134L3 0z"
        style.rotate="{degrees(weigh(slices)).round_to(1)}deg"
      />
    </g>
    <path class="foot" d="M74 196h152l16 28h-184z"/>
    <path class="pan" d="M40 142h220l34 56v6h-288v-6z"/>
    <path class="paper" d="M52 145h196l26 49h-248z"/>
    <g class="parcel" class.wrapping={is_wrapping}>
      <g transform="translate(150 166) scale(0.66)"><Shingles slices={slices} pieces={pieces}/></g>
      if is_wrapping {
        <path class="flap left" d="M52 138h112v57h-136z"/>
        <path class="flap right" d="M248 138h-116l14 57h126z"/>
        <path
          class="string"
          pathLength="1"
          d="M40 166h220M150 138v57M150 166c-44 -34 -44 20 0 0c44 -34 44 20 0 0"
        />
      }
    </g>
  </svg>
}

view Graduations() {
  for grams in 0..=full_scale_grams by 10 {
    <g transform="rotate({degrees(grams)})">
      <path class="graduation" d="M0 -134v{if grams % 50 == 0 { 17 } else { 8 }}"/>
      if grams % 50 == 0 { <text y="-101">"{grams}"</text> }
    </g>
  }
}

pub view LittleParcel() {
  <svg class="little-parcel" viewBox="0 0 30 20" role="img" aria-label="Bagged">
    <rect x="1" y="5" width="28" height="14" rx="2"/>
    <path d="M1 12h28M15 19v-14c-11 -9 -11 4 0 0c11 -9 11 4 0 0"/>
  </svg>
}

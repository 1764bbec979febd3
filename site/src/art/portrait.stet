// A customer from the chest up. Their `looks` is a seed, so they look the same all day.
import random

pub table Mood | mouth: Str          | brow_slant: Int {
  content      | "M-7 13q7 6 14 0"   | 0
  restless     | "M-6 15h12"         | -14
  weary        | "M-6 17q6 -5 12 0"  | -24
  cross        | "M-7 17q7 -7 14 0"  | 22
  pleased      | "M-9 11q9 14 18 0z" | -6
}

const skins: List<Literal> = ["#f8d5b8", "#eebc95", "#d9a070", "#b87c4f", "#96603c", "#7a4b2f"]

const hair_colors: List<Literal> = [
  "#26201e", "#4a2f20", "#8d4a24", "#d9a548", "#a9a7a4", "#26201e",
]

const coats: List<Literal> = [
  "#3e6c9b", "#d0703a", "#5b8b58", "#8a5a92", "#d5a936", "#2f8585", "#b3474f", "#4c5568",
]

// `behind` is drawn under the head, and `fringe` over it.
table Hair | behind: Str                          | fringe: Str {
  short    | ""                                   | "M-24 -2q-5 -31 24 -29q29 -2 24 29q-4 -15 -14 -17q-22 9 -31 4z"
  bob      | "M-29 22q-8 -56 29 -54q37 -2 29 54z" | "M-24 -10q0 -20 24 -20t24 20q-24 -8 -48 0z"
  long     | "M-31 44q-6 -78 31 -76q37 -2 31 76z" | "M-24 -2q-2 -28 24 -28t24 28q-8 -16 -24 -21q-16 5 -24 21z"
  bun      | "M0 -19a11 11 0 1 1 1 0z"            | "M-24 -2q-2 -28 24 -28t24 28q-6 -17 -24 -18t-24 18z"
  round    | "M-20 14a34 31 0 1 1 40 0z"          | "M-23 -10q3 -19 23 -19t23 19q-23 -16 -46 0z"
  bald     | "M-26 4q-6 -20 8 -22h36q14 2 8 22z"  | ""
}

type Extra = nothing | glasses | moustache | hat | scarf | earrings

data Looks {
  skin: Literal,
  hair_color: Literal,
  coat: Literal,
  accent: Literal,
  hair: Hair,
  extra: Extra,
}

fn Looks.new(seed: Int) -> Looks {
  var rng = random.new(seed)
  coat = rng.below(coats.size)
  Looks {
    skin: skins[rng.below(skins.size)],
    hair_color: hair_colors[rng.below(hair_colors.size)],
    coat: coats[coat],
    accent: coats[(coat + 3) % coats.size],
    hair: Hair.all[rng.below(Hair.all.size)],
    extra: Extra.all[rng.below(Extra.all.size)],
  }
}

pub view Portrait(seed: Int, mood: Mood) {
  live looks = Looks(seed)

  <svg viewBox="-55 -48 110 108" class={mood.name} role="img" aria-label="Looking {mood.name}">
    <path d={@looks.hair.behind} fill={@looks.hair_color}/>
    <path d="M-44 62q0 -30 34 -33h20q34 3 34 33z" fill={@looks.coat}/>
    <path d="M-14 29l14 24l14 -24z" fill="#fffaee"/>
    <path d="M-8 18v12q8 9 16 0v-12z" fill={@looks.skin}/>
    <g class="head">
      <ellipse cy="3" rx="27" ry="7" fill={@looks.skin}/>
      <ellipse rx="23" ry="26" fill={@looks.skin}/>
      <path d={@looks.hair.fringe} fill={@looks.hair_color}/>
      for side in [-1, 1] {
        <g transform="scale({side} 1)">
          <circle class="cheek" cx="-14" cy="9" r="5"/>
          <circle class="eye" cx="-9" r="2.6"/>
          <path class="line" d="M-14 -8h9" transform="rotate({mood.brow_slant} -9 -8)"/>
        </g>
      }
      <path class="line mouth" d={mood.mouth}/>
      <Trimming looks={@looks}/>
    </g>
  </svg>
}

view Trimming(looks: Looks) {
  match looks.extra {
    :nothing => {}
    :glasses => <path class="glasses" d="M-2 0a7.5 7 0 1 0 0 .1h4a7.5 7 0 1 0 0 -.1"/>
    :moustache => <path
      d="M0 7q-10 -3 -14 6q9 2 14 -3q5 5 14 3q-4 -9 -14 -6z"
      fill={looks.hair_color}
    />
    :hat => <path d="M-34 -14q0 -7 11 -7q0 -22 23 -22t23 22q11 0 11 7z" fill={looks.accent}/>
    :scarf => <path
      d="M-17 23q17 10 34 0l3 10l-5 3l3 24h-12l-2 -21q-15 1 -24 -6z"
      fill={looks.accent}
    />
    :earrings => <path class="earrings" d="M-25 9a4 4 0 1 0 .1 0M25 9a4 4 0 1 0 .1 0"/>
  }
}

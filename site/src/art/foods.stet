// Pieces and slices, drawn from the same shapes that they're weighed by.
import ../rules/food { Food }
import ../rules/shape { Shape }
import ./outline

// Turns a flat drawing so that it faces to the right, as the blade does.
pub const facing_right = "matrix(0.62 -0.2 0 1 0 0)"

// Pieces are drawn longer than they are, so that a thin slice shows.
pub const stretch = 1.7

table rind_paint(food: Food) -> Literal {
  :ham    => "url(#rind-ham)"
  :bacon  => "url(#rind-bacon)"
  :cheese => "url(#rind-cheese)"
}

// The gradients that the other drawings refer to. Draw this once on the page.
pub view Paints() {
  <svg class="paints" aria-hidden="true">
    for food in Food.all {
      <linearGradient id="rind-{food.name}" class={food.name} x2="0" y2="1">
        <stop class="rind" offset="0"/>
        <stop class="shine" offset="0.22"/>
        <stop class="rind" offset="0.55"/>
        <stop class="shade" offset="1"/>
      </linearGradient>
    }
  </svg>
}

// The cut at this depth, around the origin.
pub view Face(shape: Shape, depth: F64) {
  <g class="face {shape.food.name}" transform="scale({shape.girth(depth).to_fixed(3)})">
    <path class="rim" d={outline.face(shape, 0.99)}/>
    <path class="flesh" d={outline.face(shape, outline.inside_rind)}/>
    <path class="pattern" d={outline.pattern(shape, depth)}/>
  </g>
}

// Stands its children on the origin, facing right, as the piece's cross-section at this depth.
pub view Upright(shape: Shape, depth: F64, children: view()) {
  <g transform="{facing_right} translate(0 {-shape.girth(depth) * shape.height / 2.0})">
    children()
  </g>
}

// What's left of a piece, with its cut face standing on the origin and its tail to the left. The
// body is a row of cross-sections, a millimeter apart.
pub view Joint(shape: Shape, depth: F64) {
  live edge = outline.face(shape, 1.0)
  live first = depth.ceil().to_int_clamped(0, shape.length)

  <g class="body {shape.food.name}" transform="translate({depth * stretch} 0)">
    for section in reverse @first..=shape.length {
      <path
        d={@edge}
        transform={section_transform(shape, F64(section))}
        fill={rind_paint(shape.food)}
        class.twine={shape.food == :ham and section % 17 == 12}
      />
    }
  </g>
  <Upright shape={shape} depth={depth}><Face shape={shape} depth={depth}/></Upright>
}

fn section_transform(shape: Shape, depth: F64) -> Text {
  "translate({-depth * stretch} 0) {facing_right} scale({shape.girth(depth)}) "
    + "translate(0 {-shape.height / 2.0})"
}

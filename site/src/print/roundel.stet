// The medallion that marks a place, and the tag that names its key.
import ../field { Place, full_grace }
import ./geometry { Point, cloud, oval }
import ./layout { place_radius }

const bead_count = 24
const petals = cloud(Point {}, place_radius + 8.0, place_radius + 8.0, 22)

const rays = List
  .filled_by(18, i => {
    (from, to) = (F64(i) / 18.0, (F64(i) + 0.5) / 18.0)
    "M0 0L{Point.on_circle(place_radius, from).svg()}L{Point.on_circle(place_radius, to).svg()}Z"
  })
  .join("")

// A ring of beads counts down the fielder's grace. Under a sheep, the medallion flowers.
pub view Roundel(place: Place) {
  live beads = min(bead_count, (place.grace * bead_count).ceil_div(full_grace))

  <circle class="surround" r={place_radius + 19.0}/>
  if place.has_sheep() {
    <circle class="ripple" r={place_radius}/>
    <g class="flower">
      <path class="cream" d={petals}/>
      <circle class="misprint rust" r={place_radius}/>
      <path class="ochre" d={rays}/>
    </g>
  } else {
    <circle class="cream" r={place_radius}/>
    <circle class="misprint ochre" r={place_radius}/>
    for radius in [30, 48, 66] { <circle class="groove" r={radius}/> }
    <Beads count={@beads}/>
  }
  <circle class="line" r={place_radius - 5.0}/>
}

// They run clockwise from one side of the tag to the other.
view Beads(count: Int) {
  for i in 0..count {
    turns = 0.58 + 0.84 * F64(i) / F64(bead_count - 1)
    <path class="bead cream" d={oval(Point.on_circle(place_radius + 11.0, turns), 4.0, 4.0)}/>
  }
}

// A typeface gives these two very little ink, so they have blocks of their own.
table punctuation(key_label: Str) -> Text? {
  ";"  => oval(Point(0.0, -8.5), 4.6, 4.6) + "M0 7.6a4.8 4.8 0 1 1 4.8 -4.8Q4.8 12 -4 15L-5 12.6Q-1 11 0 7.6Z"
  "'"  => "M0 -3.5a5.6 5.6 0 1 1 5.6 -5.6Q5.6 2 -4.5 6L-5.8 3.2Q-1 1 0 -3.5Z"
  else => none
}

// It hangs below his feet, and the style sheet enlarges it on a small cloth.
pub view Tag(key_label: Str, note: Str) {
  live block = punctuation(key_label)

  <g transform="translate(0 {place_radius - 8.0})">
    <g class="tag">
      <rect x="-57" width="114" height="44" rx="22"/>
      <g transform="translate(-35 22)">
        <circle class="key-cap" r="18.5"/>
        <text class="key" class.uninked={@block is not none}>{key_label}</text>
        if @block is some(block) { <path class="indigo" d={block}/> }
      </g>
      <text class="note" x="17" y="22"><tspan>"♪"</tspan>{note}</text>
    </g>
  </g>
}

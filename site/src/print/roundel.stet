// The medallion that marks a place, and the tag that names its key.
import ../field { Place, full_grace }
import ./geometry { Point, cloud, oval }
import ./layout { place_radius }

const bead_count = 24
const petals = cloud(Point {}, place_radius + 8.0, place_radius + 8.0, 22)

const rays = List
  .filled_by(18, i => {
    (from, to) = (F64(i) / 18.0, (F64(i) + 0.5) / 18.0)
    "M0 0L{Point.on_circle(place_radius, from).svg()}L{Point.on_circle(place_radius, to).svg()}Z"
  })
  .join("")

// A ring of beads counts down the fielder's grace. Under a sheep, the medallion flowers.
pub view Roundel(place: Place) {
  live beads = min(bead_count, (place.grace * bead_count).ceil_div(full_grace))

  <circle class="surround" r={place_radius + 19.0}/>
  if place.has_sheep() {
    <circle class="ripple" r={place_radius}/>
    <g class="flower">
      <path class="cream" d={petals}/>
      <circle class="misprint rust" r={place_radius}/>
      <path class="ochre" d={rays}/>
    </g>
  } else {
    <circle class="cream" r={place_radius}/>
    <circle class="misprint ochre" r={place_radius}/>
    for radius in [30, 48, 66] { <circle class="groove" r={radius}/> }
    <Beads count={@beads}/>
  }
  <circle class="line" r={place_radius - 5.0}/>
}

// They run clockwise from one side of the tag to the other.
view Beads(count: Int) {
  for i in 0..count {
    turns = 0.58 + 0.84 * F64(i) / F64(bead_count - 1)
    <path class="bead cream" d={oval(Point.on_circle(place_radius + 11.0, turns), 4.0, 4.0)}/>
  }
}

pub view Tag(key_label: Str, note: Str) {
  <g class="tag" transform="translate(0 {place_radius + 9.0})">
    <rect x="-46" y="-18" width="92" height="36" rx="18"/>
    <circle class="key-cap" cx="-28" r="18"/>
    <text class="key" x="-28">{key_label}</text>
    <text class="note" x="16">"♪{note}"</text>
  </g>
}

// The printed ground: a border of fans, and the green with its repeat.
import random
import ../field { place_count }
import ../repeat { Resistance, last_stage, most_resistance, stage_of }
import ./geometry { Point }
import ./layout { Layout }
import ./motif { Motif }

const spacing = 88.0
const grass = "M0 14V-14M-3 14Q-4 -4 -14 -10M3 14Q4 -4 14 -10M-7 14Q-11 4 -21 3M7 14Q11 4 21 3"

type Figure { at: Point, facing: Int, resistance: Resistance }

pub view Ground(layout: Layout) {
  <svg viewBox={layout.view_box()} aria-hidden="true">
    <pattern id="fans" width="120" height="60" patternUnits="userSpaceOnUse">
      for row in 0..4 {
        for column in 0..2 {
          <g transform="translate({120 * column - 60 * (row % 2)} {30 * row})"><Fan/></g>
        }
      }
    </pattern>
    <rect x="-4000" y="-4000" width="8000" height="8000" fill="url(#fans)"/>
    <path class="indigo" d={layout.boundary(26.0)}/>
    <path class="misprint cream" d={layout.boundary(20.0)}/>
    <path class="rope" d={layout.boundary(10.0)}/>
    for at in 0..place_count {
      <circle class="pen" r="52" transform={layout.gate(at).translation()}/>
    }
    <path class="indigo" d={layout.boundary(0.0)}/>
    for at in 0..place_count {
      <path class="grass" d={grass} transform={layout.gate(at).translation()}/>
    }
  </svg>
}

view Fan() {
  <circle class="cream" r="60"/>
  <circle class="misprint ochre" r="58"/>
  <circle class="fan-ribs" r="44"/>
  <circle class="fine line" r="31"/>
  <circle class="misprint cream" r="22"/>
  <circle class="indigo" r="15"/>
  <circle class="line" r="60"/>
}

pub view Repeat(layout: Layout, grazing: Size) {
  live figures = half_drop(layout)

  <svg class="repeat" viewBox={layout.view_box()} aria-hidden="true">
    <defs>
      <clipPath id="boundary"><path d={layout.boundary(-4.0)}/></clipPath>
      for stage in 0..=last_stage { <Motif stage={stage}/> }
    </defs>
    <g clip-path="url(#boundary)">
      for i, figure in @figures key i {
        <use
          href="#motif-{stage_of(figure.resistance, grazing)}"
          transform="{figure.at.translation()} scale({figure.facing} 1)"
        />
      }
    </g>
  </svg>
}

// The change creeps in raggedly from the boundary.
fn half_drop(layout: Layout) -> List<Figure> {
  var figures = List<Figure>(), rng = random.new(11)
  for column in -10..=10 {
    for row in -10..=10 {
      drop = column.floor_mod(2)
      at = Point(F64(column), F64(row) + 0.5 * F64(drop)) * spacing
      reach = Point(at.x / layout.green_width, at.y / layout.green_height).length() / 0.56
      if reach > 1.0 { continue }

      share = 0.45 * (1.0 - reach) + 0.55 * rng.float()
      resistance = (share * F64(most_resistance)).to_int_clamped(0, most_resistance)
      figures.push(Figure { at, facing: 1 - 2 * drop, resistance })
    }
  }

  figures
}

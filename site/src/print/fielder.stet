// A fielder, drawn around his waist.
import ../field { Position }
import ./block { Block, Cap, Sleeve }
import ./geometry { Point, oval }
import ./wool { Wool }

const complexions: [Literal; 3] = ["tan", "umber", "straw"]

const moustaches = [
  "M0 -41Q-8 -45 -15 -42Q-10 -33 0 -38Q10 -33 15 -42Q8 -45 0 -41Z",
  "M-6 -38Q0 -35 6 -38Q0 -30 -6 -38Z",
  "M-10 -34Q-9 -43 0 -42Q9 -43 10 -34Q0 -39 -10 -34Z",
  "M-3 -36a3 3 0 1 1 6 0a3 3 0 1 1 -6 0Z",
]

// `reach` runs from 0, with his hands by his knees, to 1, with them over his head.
pub view Fielder(at: Position, reach: F64, wool: Int) {
  <g class="fielder">
    <path class="indigo" d="M-14 62v10h-30q0 -9 13 -10ZM14 62v10h30q0 -9 -13 -10Z"/>
    <Block d="M-20 12L-34 38L-31 63H-14L-15 42L0 27L15 42L14 63H31L34 38L20 12Z"/>
    <Jumper/>
    <Arm reach={reach} dye={complexions[at % 3]}/>
    <g transform="scale(-1 1)"><Arm reach={reach} dye={complexions[at % 3]}/></g>
    <Block dye={complexions[at % 3]} d={oval(Point(0.0, -47.0), 16.0, 19.0)}/>
    <path
      class="indigo"
      d={oval(Point(-6.0, -49.0), 2.2, 2.6) + oval(Point(6.0, -49.0), 2.2, 2.6)}
    />
    <path class="indigo" d={moustaches[at % 4]}/>
    <g transform="translate(0 -58)"><Cap/></g>
    <Wool returns={wool}/>
  </g>
}

view Jumper() {
  <Block d="M-23 -26Q0 -34 23 -26L20 16H-20Z"/>
  <path class="trim" d="M-13 -27L0 -10L13 -27M-19 11H21"/>
  <path
    class="fine line"
    d="M-13 -12l3 4 3 -4m-6 6l3 4 3 -4m-6 6l3 4 3 -4M7 -12l3 4 3 -4m-6 6l3 4 3 -4m-6 6l3 4 3 -4M-3 -2l3 4 3 -4"
  />
}

view Arm(reach: F64, dye: Literal) {
  live elbow = Point(39.0, -4.0).toward(Point(36.0, -54.0), reach)
  live hand =
    Point(47.0, 19.0).toward(Point(13.0, -84.0), reach) + Point(110.0 * reach * (1.0 - reach), 0.0)

  <Sleeve d="M23 -21L{@elbow.svg()}L{@hand.svg()}"/>
  <Block dye={dye} d={oval(@hand, 8.0, 8.0)}/>
}

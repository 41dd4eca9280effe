// The umpire and his pitch.
import ./block { Block, Cap, Sleeve }
import ./geometry { Point, oval }

pub view Pitch(length: F64) {
  live half = length / 2.0

  <ellipse class="indigo" cy="-15" rx="85" ry="125"/>
  <rect class="cream" x={-@half} y="34" width={length} height="74" rx="6"/>
  <rect class="misprint ochre" x={-@half} y="34" width={length} height="74" rx="6"/>
  <path class="stitches" d="M{10.0 - @half} 99H{@half - 8.0}"/>
  for side in [-1.0, 1.0] key side > 0.0 {
    <g transform="translate({side * (@half - 36.0)} 78)">
      <Block d="M-16 0v-66h8V0ZM-4 0v-66h8V0ZM8 0v-66h8V0Z"/>
      <Block dye="rust" d="M-17 -66v-7h34v7Z"/>
    </g>
  }
}

// He minds the cap of each fielder who has gone, and points his bat at `aim` if there is one.
pub view Official(caps: Int, aim: Point?, is_asleep: Bool) {
  live degrees = aim.map(at => at.x.abs().atan2(-at.y).to_degrees()) else 152.0

  <g class="umpire" class.asleep={is_asleep}>
    <path class="indigo" d="M-20 44V76Q-34 76 -34 86H-4V44ZM20 44V76Q34 76 34 86H4V44Z"/>
    <Block d="M-24 -27Q0 -36 24 -27Q38 10 33 54H-33Q-38 10 -24 -27Z"/>
    <path class="rust" d="M-4 -28H4L6 -10L0 -3L-6 -10Z"/>
    <path class="fine line" d="M-14 -29L0 0L14 -29M0 0V54M-26 24h15v14h-15ZM11 24h15v14h-15Z"/>
    <g class="arms" transform="scale({if (aim?.x else 0.0) < 0.0 { -1 } else { 1 }} 1)">
      <Sleeve d="M-25 -21L-46 2L-30 16"/>
      <g transform="translate(25 -21)">
        <g class="bat" style.rotate="{@degrees.round()}deg"><BatArm/></g>
      </g>
    </g>
    <g transform="translate(0 -30)"><Head caps={caps} is_asleep={is_asleep}/></g>
  </g>
}

view BatArm() {
  <Sleeve d="M0 0V-36"/>
  <Block dye="straw" d="M-4 -40V-60L-10 -66V-116Q0 -123 10 -116V-66L4 -60V-40Z"/>
  <path class="rust" d="M-6 -68H8L1 -88Z"/>
  <Block dye="tan" d={oval(Point(0.0, -42.0), 8.0, 8.0)}/>
}

view Head(caps: Int, is_asleep: Bool) {
  <g class="nod">
    <Block dye="tan" d={oval(Point(0.0, -19.0), 19.0, 21.0)}/>
    if is_asleep {
      <path class="line" d="M-12 -22q4 4 8 0M4 -22q4 4 8 0"/>
    } else {
      <path
        class="fine line"
        d={oval(Point(-8.0, -22.0), 6.0, 6.0) + oval(Point(8.0, -22.0), 6.0, 6.0)}
      />
      <path class="line" d="M-8 -23v2M8 -23v2"/>
    }
    <path class="cream" d="M0 -14Q-14 -16 -17 -3Q-6 -3 0 -9Q6 -3 17 -3Q14 -16 0 -14Z"/>
    <Block d="M-35 -29L-19 -37L-16 -51H16L19 -37L35 -29Z"/>
    <path class="trim" d="M-17 -39H18"/>
    for i in 0..caps {
      <g transform="translate({(4.0 * (0.8 * F64(i)).sin()).round()} {-52 - 8 * i}) scale({1 - 2 * (i % 2)} 1)">
        <Cap/>
      </g>
    }
  </g>
}

pub view Call(words: Str) {
  <g class="call" transform="translate(-98 -92)">
    <Block d="M-38 -25H38Q62 -25 62 0Q62 18 46 24L58 40L28 25H-38Q-62 25 -62 0T-38 -25Z"/>
    <text>{words}</text>
  </g>
}

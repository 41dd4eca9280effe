// The figure in the repeat: a batsman who thickens, stoops, and ends up on all fours.
import ../repeat { Stage, last_stage }
import ./geometry { Point, cloud, curl, oval }

type Pose { chest: Point, girth: Point, head: Point, hip: Point, hands: Point, stride: F64 }
Pose is vector

const batsman = Pose {
  chest: Point(0.0, -7.0),
  girth: Point(8.0, 14.0),
  head: Point(4.0, -29.0),
  hip: Point(-2.0, 5.0),
  hands: Point(19.0, -8.0),
  stride: 14.0,
}

const ewe = Pose {
  chest: Point(-3.0, 2.0),
  girth: Point(14.0, 22.0),
  head: Point(24.0, -7.0),
  hip: Point(-15.0, 10.0),
  hands: Point(10.0, 29.0),
  stride: 4.0,
}

const v_neck = "M-5 -11L0 -3L5 -11M-6 8H6"

const curls =
  [Point(2.0, -11.0), Point(-6.0, 0.0), Point(2.0, 11.0)].map(at => curl(at, 3.2)).join("")

pub view Motif(stage: Stage) {
  live change = F64(stage) / F64(last_stage)
  live pose = batsman + (ewe - batsman) * @change
  live body = if stage == 0 {
    oval(Point {}, @pose.girth.x, @pose.girth.y)
  } else {
    cloud(Point {}, @pose.girth.x, @pose.girth.y, 10)
  }

  <g id="motif-{stage}" class="motif" class.woolly={stage > 0}>
    <path class="limbs" d={limbs(@pose, @change)}/>
    if stage < 4 {
      <path
        class="ochre"
        d="M-1.5 3V-9H-4V-34Q0 -38 4 -34V-9H1.5V3Z"
        transform="{@pose.hands.translation()} rotate({25 + 28 * stage})"
      />
    }
    <g transform="{@pose.chest.translation()} rotate({10.0 + 80.0 * @change})">
      <path class="misprint ochre" d={@body}/>
      <path class="coat" d={@body}/>
      <path class="fine line" d={if stage == 0 { v_neck } else { curls }}/>
    </g>
    <g transform="{@pose.head.translation()} rotate({40.0 * @change})">
      <path d={oval(Point {}, 7.0 + 5.0 * @change, 7.0)}/>
      <circle class="indigo" cx="2" cy="-0.5" r="1.5"/>
      if stage < last_stage {
        <path class="ochre" d="M-8 -3C-7 -13 6 -13 7 -5L15 -2Z"/>
      } else {
        <path class="ochre" d="M-5 -3Q-18 -2 -19 -10Q-9 -13 -5 -3Z"/>
      }
    </g>
  </g>
}

fn limbs(pose: Pose, change: F64) -> Text {
  shoulder = Point(3.0, -16.0).toward(Point(9.0, 8.0), change)
  var path = ""
  for side in [-1.0, 1.0] {
    apart = Point(4.0 * side * change, 0.0)
    knee = Point(pose.hip.x + (0.3 + 0.7 * side) * pose.stride, 17.0)
    foot = Point(pose.hip.x + side * pose.stride, 30.0)
    elbow = shoulder.toward(pose.hands, 0.5) + apart + Point(0.0, 4.0 * side)
    path.add("M{(pose.hip + apart).svg()}L{knee.svg()}L{foot.svg()}h3")
    path.add("M{shoulder.svg()}L{elbow.svg()}L{(pose.hands + apart).svg()}")
  }

  path
}

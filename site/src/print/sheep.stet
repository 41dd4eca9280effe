// A sheep, drawn around the middle of its fleece. It walks to the right, but looks at the player.
import ../innings { Part }
import ./block { Block }
import ./geometry { Point, cloud, curl, oval }

const fleece = cloud(Point(-8.0, 6.0), 52.0, 35.0, 13)
const tail = cloud(Point(-66.0, -6.0), 8.0, 8.0, 5)
const topknot = cloud(Point(0.0, -27.0), 15.0, 8.0, 7)

const curls = [(-42.0, 2.0), (-22.0, -13.0), (-24.0, 21.0), (-4.0, 3.0), (4.0, 26.0), (26.0, 17.0)]
  .map(((x, y)) => curl(Point(x, y), 6.5))
  .join("")

// `swing` is the angle of its legs, in degrees.
pub view Sheep(part: Part, swing: F64) {
  <g class="sheep sings-{part.name}">
    for i, hip in [-40, -24, 8, 24] key i {
      <g transform="translate({hip} 30) rotate({if i % 2 == 0 { swing } else { -swing }})">
        <path class="black-wool" d="M-5 0V39H8V32L5 30V0Z"/>
      </g>
    }
    <g class="body">
      <Block d={tail}/>
      <Block d={fleece}/>
      <path class="misprint curls" d={curls}/>
      <path class="fine line" d={curls}/>
      <g transform="translate(35 -22)"><Head part={part}/></g>
    </g>
  </g>
}

view Head(part: Part) {
  <g class="head">
    <path
      class="black-wool"
      d="M-14 -20Q-34 -26 -42 -6Q-26 -2 -14 -10ZM14 -20Q34 -26 42 -6Q26 -2 14 -10Z"
    />
    <path class="black-wool" d="M-20 -12C-20 -34 20 -34 20 -12C20 8 16 31 0 31S-20 8 -20 -12Z"/>
    <Block d={topknot}/>
    <path class="features" d="M-4 5L0 9L4 5"/>
    if part == :silent {
      <path class="cream" d="M-16 -8q6 -8 13 0q-6 6 -13 0ZM3 -8q6 -8 13 0q-6 6 -13 0Z"/>
      <path class="line" d="M-9 -8.5h3M10 -8.5h3"/>
      <path class="features" d="M-5 19H5"/>
    } else {
      <path class="features" d="M-15 -9q5 6 11 0M4 -9q5 6 11 0"/>
      <ellipse class="mouth" cy="19" rx="6" ry={mouth_height(part)}/>
    }
  </g>
}

table mouth_height(part: Part) -> F64 {
  :solo   => 8.0
  :chorus => 4.5
  else    => 2.2
}

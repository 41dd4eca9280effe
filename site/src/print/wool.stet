// What a fielder brings back from being a sheep.
import ./block { Block }
import ./geometry { Point, cloud, curl }

// Each return adds the next of these: a shoulder, the chest, a beard, and so on.
const tufts = [
  (Point(-25.0, -22.0), 10.0),
  (Point(10.0, 3.0), 11.0),
  (Point(0.0, -25.0), 8.0),
  (Point(26.0, -22.0), 10.0),
  (Point(-24.0, 38.0), 10.0),
  (Point(-13.0, 0.0), 12.0),
  (Point(22.0, 27.0), 11.0),
  (Point(-14.0, -67.0), 7.0),
  (Point(-12.0, 21.0), 11.0),
  (Point(24.0, 49.0), 9.0),
  (Point(9.0, -71.0), 7.0),
  (Point(-23.0, 55.0), 8.0),
]

const returns_for_ears = 4
const returns_for_horns = 9

pub view Wool(returns: Int) {
  // The tufts go on swelling, by less each time, even when there's no room for another.
  live swell = 1.5 - 8.0 / (F64(returns) + 15.0)

  if returns >= returns_for_ears {
    <path
      class="black-wool"
      d="M-14 -54Q-30 -58 -38 -42Q-24 -38 -14 -46ZM14 -54Q30 -58 38 -42Q24 -38 14 -46Z"
    />
  }
  for i in 0..min(returns, tufts.size) {
    (center, size) = tufts[i]
    <g class="tuft">
      <Block d={cloud(center, size * @swell, size * @swell, 7)}/>
      <path class="fine line" d={curl(center, 0.4 * size)}/>
    </g>
  }
  if returns >= returns_for_horns {
    for side in [-1, 1] {
      <path
        class="horn"
        transform="scale({side} 1)"
        d="M13 -62C30 -78 42 -56 29 -52Q21 -52 26 -60"
      />
    }
  }
}

// Where the wax cracked, the indigo got in, and where it stuck, the cloth stayed pale.
import random { Rng }
import ./geometry { Point }

const side = 1600.0

pub view Crackle() {
  <svg
    class="crackle"
    viewBox="0 0 {side} {side}"
    preserveAspectRatio="xMidYMid slice"
    aria-hidden="true"
  >
    <path class="deep" d={cracks(1, 46, 26)}/>
    <path class="hairline" d={cracks(2, 300, 12)}/>
    <path class="pale" d={cracks(3, 110, 18)}/>
    <path class="specks" d={specks(1800)}/>
  </svg>
}

fn anywhere(edit rng: Rng) -> Point { Point(rng.float(), rng.float()) * side }

fn cracks(seed: Int, count: Int, steps: Int) -> Text {
  var rng = random.new(seed), path = ""
  for _ in 0..count {
    (from, heading) = (anywhere(edit rng), rng.float())
    path.add(crack(edit rng, from, heading, steps))
  }

  path
}

// A crack staggers along its heading, and throws off shorter ones to each side.
fn crack(edit rng: Rng, from: Point, heading: F64, steps: Int) -> Text {
  var at = from, path = "M{from.svg()}", branches = ""
  for _ in 0..steps {
    at = at + Point.on_circle(4.0 + 14.0 * rng.float(), heading + 0.22 * (rng.float() - 0.5))
    path.add("L{at.svg()}")
    if rng.chance(0.1) {
      turn = if rng.chance(0.5) { 0.14 } else { -0.14 }
      branches.add(crack(edit rng, at, heading + turn, steps / 3))
    }
  }

  path + branches
}

fn specks(count: Int) -> Text {
  var rng = random.new(4), path = ""
  for _ in 0..count {
    path.add("M{anywhere(edit rng).svg()}l{Point.on_circle(2.0 * rng.float(), rng.float()).svg()}")
  }

  path
}

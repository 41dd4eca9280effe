import math { tau }

// A point on the cloth, with y pointing down.
pub data Point { x: F64 = 0.0, y: F64 = 0.0 }
pub Point is vector

pub fn Point.new(x: F64, y: F64) -> Point { Point { x, y } }

// `turns` is measured clockwise from the top.
pub fn Point.on_circle(radius: F64, turns: F64) -> Point {
  Point(radius * (tau * turns).sin(), -radius * (tau * turns).cos())
}

pub fn Point.length(self) -> F64 { @x.hypot(@y) }

pub fn Point.toward(self, other: Point, fraction: F64) -> Point { self + (other - self) * fraction }

// The point as it's written in an SVG path.
pub fn Point.svg(self) -> Text { "{@x.to_fixed(1)} {@y.to_fixed(1)}" }

pub fn Point.translation(self) -> Text { "translate({@svg()})" }

pub fn oval(center: Point, wide: F64, high: F64) -> Text {
  half = "a{wide} {high} 0 1 1"
  "M{(center - Point(wide, 0.0)).svg()}{half} {2.0 * wide} 0{half} {-2.0 * wide} 0Z"
}

// An oval with a scalloped edge, which is the outline of anything woolly.
pub fn cloud(center: Point, wide: F64, high: F64, scallops: Int) -> Text {
  var last = center - Point(0.0, high), path = "M{last.svg()}"
  for i in 1..=scallops {
    around = Point.on_circle(1.0, F64(i) / F64(scallops))
    next = center + Point(around.x * wide, around.y * high)
    radius = (0.58 * (next - last).length()).to_fixed(2)
    path.add("A{radius} {radius} 0 0 1 {next.svg()}")
    last = next
  }

  path + "Z"
}

// A spiral of three half turns.
pub fn curl(center: Point, size: F64) -> Text {
  "M{center.svg()}a1 1 0 0 1 {0.7 * size} 0a1 1 0 0 1 {-1.4 * size} 0a1 1 0 0 1 {2.1 * size} 0"
}

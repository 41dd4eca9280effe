// Where everything stands. The notes rise from left to right, or on a tall screen from the bottom.
import ../field { Position }
import ./geometry { Point }

// The middle of the pitch is at (0, 0).
pub table Layout | width: F64 | height: F64 | green_width: F64 | green_height: F64
    | pitch_length: F64 {
  wide | 1760.0 | 920.0  | 1600.0 | 830.0  | 480.0
  tall | 880.0  | 1400.0 | 800.0  | 1330.0 | 300.0
}

pub const place_radius = 88.0

const wide_places = [
  (-655, 70), (-565, -165), (-435, 225), (-295, -270), (-165, 275), (0, -295),
  (165, 275), (295, -270), (435, 225), (565, -165), (655, 70),
]

const wide_gates = [
  (-815, -55), (-715, -245), (-640, 300), (-480, -375), (-330, 395), (-160, -400),
  (330, 395), (480, -375), (640, 300), (715, -245), (815, -55),
]

const tall_places = [
  (30, 535), (-175, 445), (215, 375), (-270, 230), (280, 130), (-290, 0),
  (280, -130), (-270, -230), (215, -375), (-175, -450), (30, -550),
]

const tall_gates = [
  (205, 640), (-300, 535), (340, 470), (-375, 365), (380, 270), (-385, 120),
  (385, 0), (-375, -360), (340, -470), (-300, -535), (205, -635),
]

pub fn Layout.for_window(width: Int, height: Int) -> Layout {
  if 10 * width >= 9 * height { :wide } else { :tall }
}

pub fn Layout.view_box(self) -> Text { "{-@width / 2.0} {-@height / 2.0} {@width} {@height}" }

pub fn Layout.place(self, at: Position) -> Point {
  point(if self == :wide { wide_places[at] } else { tall_places[at] })
}

// Where a place's sheep waits on the boundary.
pub fn Layout.gate(self, at: Position) -> Point {
  point(if self == :wide { wide_gates[at] } else { tall_gates[at] })
}

// The edge of the green, moved outward by `margin`. It's a little squarer than an ellipse.
pub fn Layout.boundary(self, margin: F64) -> Text {
  (x, y) = (@green_width / 2.0 + margin, @green_height / 2.0 + margin)
  (u, v) = ((0.63 * x).round(), (0.63 * y).round())
  "M0 {-y}C{u} {-y} {x} {-v} {x} 0S{u} {y} 0 {y}S{-x} {v} {-x} 0S{-u} {-y} 0 {-y}Z"
}

fn point(pair: (Int, Int)) -> Point { Point(F64(pair.0), F64(pair.1)) }

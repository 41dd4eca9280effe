// Where everything stands. The notes rise from left to right, or on an upright screen from the
// bottom.
import ../field { Position }
import ./geometry { Point }

// The middle of the pitch is at (0, 0).
pub table Layout | width: F64 | height: F64 | green_width: F64 | green_height: F64
    | pitch_length: F64 {
  wide  | 1760.0 | 920.0  | 1600.0 | 830.0  | 480.0
  squat | 1280.0 | 1000.0 | 1180.0 | 910.0  | 300.0
  tall  | 880.0  | 1400.0 | 800.0  | 1330.0 | 300.0
}

pub const place_radius = 88.0

const wide_places = [
  (-655, 70), (-565, -165), (-435, 225), (-295, -270), (-165, 275), (0, -295),
  (165, 275), (295, -270), (435, 225), (565, -165), (655, 70),
]

const wide_gates = [
  (-815, -55), (-715, -245), (-640, 300), (-480, -375), (-330, 395), (-160, -400),
  (330, 395), (480, -375), (640, 300), (715, -245), (815, -55),
]

const squat_places = [
  (80, 325), (-150, 310), (290, 235), (-415, 215), (440, 55), (-465, -25),
  (450, -185), (-385, -265), (265, -300), (-165, -320), (50, -355),
]

const squat_gates = [
  (240, 440), (-305, 410), (440, 340), (-565, 180), (585, 10), (-585, -120),
  (520, -310), (-520, -330), (385, -400), (-290, -425), (-85, -445),
]

const tall_places = [
  (30, 535), (-175, 445), (215, 375), (-270, 230), (280, 130), (-290, 0),
  (280, -130), (-270, -230), (215, -375), (-175, -450), (30, -550),
]

const tall_gates = [
  (205, 640), (-300, 535), (340, 470), (-375, 365), (380, 270), (-385, 120),
  (385, 0), (-375, -360), (340, -470), (-300, -535), (205, -635),
]

// About how much of an upright phone's height the words and the controls take.
const selvedge_height = 250

// A short phone's cloth is wider than it's high, though its window isn't.
pub fn Layout.for_window(width: Int, height: Int) -> Layout {
  if 10 * width >= 9 * height { return :wide }
  if width < 560 and height - selvedge_height < width { :squat } else { :tall }
}

pub fn Layout.view_box(self) -> Text { "{-@width / 2.0} {-@height / 2.0} {@width} {@height}" }

pub fn Layout.place(self, at: Position) -> Point {
  point(match self {
    :wide => wide_places[at]
    :squat => squat_places[at]
    :tall => tall_places[at]
  })
}

// Where a place's sheep waits on the boundary.
pub fn Layout.gate(self, at: Position) -> Point {
  point(match self {
    :wide => wide_gates[at]
    :squat => squat_gates[at]
    :tall => tall_gates[at]
  })
}

// The edge of the green, moved outward by `margin`. It's a little squarer than an ellipse.
pub fn Layout.boundary(self, margin: F64) -> Text {
  (x, y) = (@green_width / 2.0 + margin, @green_height / 2.0 + margin)
  (u, v) = ((0.63 * x).round(), (0.63 * y).round())
  "M0 {-y}C{u} {-y} {x} {-v} {x} 0S{u} {y} 0 {y}S{-x} {v} {-x} 0S{-u} {-y} 0 {-y}Z"
}

fn point(pair: (Int, Int)) -> Point { Point(F64(pair.0), F64(pair.1)) }

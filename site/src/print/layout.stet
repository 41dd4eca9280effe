// Where everything stands. The notes rise from left to right, or on an upright screen from the
// bottom.
import ../field { Position }
import ./geometry { Point }

// The middle of the pitch is at (0, 0).
pub table Layout | width: F64 | height: F64 | green_width: F64 | green_height: F64
    | pitch_length: F64 {
  wide  | 1760.0 | 920.0  | 1600.0 | 830.0  | 480.0
  squat | 1280.0 | 1000.0 | 1180.0 | 910.0  | 300.0
  round | 1140.0 | 1240.0 | 1040.0 | 1150.0 | 300.0
  tall  | 880.0  | 1400.0 | 800.0  | 1330.0 | 300.0
}

pub const place_radius = 88.0

const wide_places = [
  (-655, 70), (-565, -165), (-435, 225), (-295, -270), (-165, 275), (0, -295),
  (165, 275), (295, -270), (435, 225), (565, -165), (655, 70),
]

const wide_gates = [
  (-815, -55), (-715, -245), (-640, 300), (-480, -375), (-330, 395), (-160, -400),
  (330, 395), (480, -375), (640, 300), (715, -245), (815, -55),
]

const squat_places = [
  (80, 325), (-150, 310), (290, 235), (-415, 215), (440, 55), (-465, -25),
  (450, -185), (-385, -265), (265, -300), (-165, -320), (50, -355),
]

const squat_gates = [
  (240, 440), (-305, 410), (440, 340), (-565, 180), (585, 10), (-585, -120),
  (520, -310), (-520, -330), (385, -400), (-290, -425), (-85, -445),
]

const round_places = [
  (70, 405), (-165, 380), (285, 290), (-335, 195), (370, 55), (-370, -50),
  (365, -185), (-330, -290), (245, -385), (-160, -430), (50, -475),
]

const round_gates = [
  (220, 540), (-315, 475), (435, 350), (-485, 235), (515, 15), (-515, -100),
  (490, -265), (-440, -395), (380, -445), (-275, -520), (-75, -570),
]

const tall_places = [
  (30, 535), (-175, 445), (215, 375), (-245, 230), (250, 130), (-255, 0),
  (255, -130), (-245, -230), (215, -375), (-175, -450), (30, -550),
]

const tall_gates = [
  (205, 640), (-310, 525), (345, 465), (-375, 365), (380, 270), (-385, 120),
  (385, 0), (-375, -360), (340, -470), (-300, -535), (205, -635),
]

// About how much of an upright phone's height the words and the controls take.
const selvedge_height = 250

// A phone gets the green that's nearest to its cloth's shape, which is much squatter than its
// window.
pub fn Layout.for_window(width: Int, height: Int) -> Layout {
  if 10 * width >= 9 * height { return :wide }
  cloth_height = height - selvedge_height
  if width >= 560 or 10 * cloth_height >= 14 * width { return :tall }
  if cloth_height < width { :squat } else { :round }
}

pub fn Layout.view_box(self) -> Text { "{-@width / 2.0} {-@height / 2.0} {@width} {@height}" }

pub fn Layout.place(self, at: Position) -> Point {
  point(match self {
    :wide => wide_places[at]
    :squat => squat_places[at]
    :round => round_places[at]
    :tall => tall_places[at]
  })
}

// Where a place's sheep waits on the boundary.
pub fn Layout.gate(self, at: Position) -> Point {
  point(match self {
    :wide => wide_gates[at]
    :squat => squat_gates[at]
    :round => round_gates[at]
    :tall => tall_gates[at]
  })
}

// The edge of the green, moved outward by `margin`. It's a little squarer than an ellipse.
pub fn Layout.boundary(self, margin: F64) -> Text {
  (x, y) = (@green_width / 2.0 + margin, @green_height / 2.0 + margin)
  (u, v) = ((0.63 * x).round(), (0.63 * y).round())
  "M0 {-y}C{u} {-y} {x} {-v} {x} 0S{u} {y} 0 {y}S{-x} {v} {-x} 0S{-u} {-y} 0 {-y}Z"
}

fn point(pair: (Int, Int)) -> Point { Point(F64(pair.0), F64(pair.1)) }

// The scorebook's page. Time runs across it, and the notes rise up it.
import ../field { Position, place_count }

pub data Mark { ms: Int, at: Position }

// The lines are the three Gs, and the stitches are seconds.
pub view Score(finished: [Mark], unfinished: [Mark], length_ms: Int) {
  <svg>
    for at in [0, 5, 10] {
      <line class="stave" x2="100%" y1="{up(at)}%" y2="{up(at)}%"/>
    }
    for second in 0..=length_ms / 1000 {
      x = across(1000 * second, length_ms)
      <line class="second" x1="{x}%" x2="{x}%" y2="100%"/>
    }
    <g class="misprint rust"><Marks marks={finished} length_ms={length_ms}/></g>
    <g class="marks"><Marks marks={finished} length_ms={length_ms}/></g>
    <g class="wet marks"><Marks marks={unfinished} length_ms={length_ms}/></g>
  </svg>
}

// They're put off register all together, since each shape that's moved by itself slows every frame.
view Marks(marks: [Mark], length_ms: Int) {
  for i, mark in marks key i {
    <circle cx="{across(mark.ms, length_ms)}%" cy="{up(mark.at)}%" r="3.5"/>
  }
}

// It slides over the page as a layer of its own, so a frame repaints nothing.
pub view Bookmark(position_ms: Int, length_ms: Int) {
  <div class="bookmark" style.translate="{across(position_ms, length_ms)}%"></div>
}

// These are percentages of the page.
fn across(ms: Int, length_ms: Int) -> F64 { 100.0 * F64(ms) / F64(length_ms) }

fn up(at: Position) -> Int { 100 - 100 * at / (place_count - 1) }

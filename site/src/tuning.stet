// The eleven notes are two octaves of a five-note scale on G. Any of them may end up droning
// together, so the scales have no semitones, and their intervals are pure.
import ./field { Position, place_count }

const root_hertz = 196.0

// Pitches are whole numbers in proportion to their frequencies, and this is the root's.
const root = 120

pub table Tuning | label: Str | pitches: [Int; 5]         | names: [Str; 5] {
  noon           | "Noon"     | [120, 135, 150, 180, 200] | ["G", "A", "B", "D", "E"]
  drizzle        | "Drizzle"  | [120, 135, 160, 180, 210] | ["G", "A", "C", "D", "F"]
  evensong       | "Evensong" | [120, 144, 160, 180, 216] | ["G", "B♭", "C", "D", "F"]
}

fn Tuning.pitch(self, at: Position) -> Int { @pitches[at % 5] * [1, 2, 4][at / 5] }

// No two notes are close enough to clash: each is at least a whole tone, 10/9, above the last.
claim every tuning: Tuning {
  every at in 1..place_count { 9 * tuning.pitch(at) >= 10 * tuning.pitch(at - 1) }
}

claim every tuning: Tuning { tuning.pitch(0) == root and tuning.pitch(10) == 4 * root }

pub fn Tuning.hertz(self, at: Position) -> F64 { root_hertz * F64(@pitch(at)) / F64(root) }

pub fn Tuning.note_name(self, at: Position) -> Text { @names[at % 5] }

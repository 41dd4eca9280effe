// Who stands where. A fielder who is left out loses his place to a sheep, and a ball wins it back.

pub const place_count = 11

// The places are numbered from the lowest note to the highest.
pub type Position = Int where 0 <= it < place_count

// A stretch of play, in milliseconds.
pub type Elapsed = u32

// How long the flock lets a fielder go without the ball.
pub table Patience | ms: Int {
  peckish          | 4_000
  polite           | 8_000
  saintly          | 20_000
}

// A catch earns this much grace, which an impatient flock wears away faster. Counting grace and not
// time means that no sheep jumps when the patience is changed. Every patience divides it exactly.
pub const full_grace = 40_000

// `wool` counts the times that the fielder has come back from being a sheep.
pub data Place { grace: Int, wool: Int = 0 } where grace >= 0 and wool >= 0

pub fn Place.has_sheep(self) -> Bool { @grace == 0 }

pub fn Place.after_catch(self) -> Place {
  claim not result.has_sheep()
  claim result.wool == if @has_sheep() { @wool + 1 } else { @wool }

  Place { grace: full_grace, wool: if @has_sheep() { @wool + 1 } else { @wool } }
}

pub fn Place.after_wait(self, elapsed: Elapsed, patience: Patience) -> Place {
  claim if @has_sheep() { result.has_sheep() }
  claim result.wool == @wool

  Place { ..self, grace: max(0, @grace - Int(elapsed) * (full_grace / patience.ms)) }
}

// The sheep arrives just as the flock's patience runs out, and never sooner.
pub proof fn sheep_is_punctual(place: Place, elapsed: Elapsed, patience: Patience) {
  claim place.after_catch().after_wait(elapsed, patience).has_sheep() == (elapsed >= patience.ms)
}

// So the frame rate makes no difference to when it arrives.
pub proof fn waits_add_up(
  place: Place,
  first: Elapsed,
  second: Elapsed,
  both: Elapsed,
  patience: Patience,
) {
  require both == first + second
  claim place.after_wait(first, patience).after_wait(second, patience)
    == place.after_wait(both, patience)
}

// Fielders who have never had the ball go one at a time, so that the chord gathers from its root
// and fifth outward. This is each one's turn.
const opening_turns = [0, 10, 5, 1, 8, 3, 6, 2, 4, 9, 7]

pub type Field { pub readonly places: [Place; place_count] }

pub fn Field.new() -> Field {
  claim every place in result.places { not place.has_sheep() and place.wool == 0 }

  // Someone who has never had the ball gets from 1 to 2¼ times as long as a catch earns.
  claim every place in result.places { 4 * full_grace <= 4 * place.grace <= 9 * full_grace }

  var places = [Place { grace: full_grace }; place_count]
  for at, turn in opening_turns {
    places[at] = Place { grace: full_grace + turn * full_grace / 8 }
  }

  Field { places }
}

pub fn Field.throw_to(edit self, at: Position) {
  claim @places[at] == (old @places[at]).after_catch()
  claim every other in 0..place_count { other == at or @places[other] == old @places[other] }

  @places[at] = @places[at].after_catch()
}

pub fn Field.wait(edit self, elapsed: Elapsed, patience: Patience) {
  claim every at in 0..place_count {
    @places[at] == (old @places[at]).after_wait(elapsed, patience)
  }

  for edit place in @places { place = place.after_wait(elapsed, patience) }
}

pub fn Field.sheep_count(self) -> Int { @places.count(place => place.has_sheep()) }

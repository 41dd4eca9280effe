// How far along each movement is. It follows the field, and has no say in the rules or the sound.
import ./field { Elapsed, Field, Place, Position, full_grace, place_count }

const flight_ms = 190
const hold_ms = 230
const lowering_ms = 250
const bolt_ms = 450
const leaving_ms = 700

// A sheep stops short of a place that's still the fielder's, and hops in once it's hers.
const nearest_approach = 0.72

// A ball on its way to a fielder's hands, where it stays for a moment.
pub data Flight { to: Position, is_from_book: Bool, age_ms: Int = 0 }

pub fn Flight.progress(self) -> F64 { fraction(@age_ms, flight_ms) }

// `walk` runs from 0, with the sheep on the boundary, to 1, with her in the place.
pub data Moves { walk: F64 = 0.0, is_bolting: Bool = false, catching_ms: Int = 0, gone_ms: Int = 0 }

// How high the fielder's hands are.
pub fn Moves.reach(self) -> F64 { fraction(@catching_ms, lowering_ms) }

// How far a fielder who has lost his place has got with leaving it.
pub fn Moves.departure(self) -> F64 { fraction(@gone_ms, leaving_ms) }

pub data Motion {
  places: [Moves; place_count] = [Moves {}; place_count],
  flights: List<Flight> = [],
}

pub fn Motion.throw_to(edit self, at: Position, is_from_book: Bool) {
  @flights.push(Flight { to: at, is_from_book })
  @places[at].catching_ms = flight_ms + hold_ms + lowering_ms
  @places[at].gone_ms = 0
}

pub fn Motion.follow(edit self, field: Field, elapsed: Elapsed) {
  for at, place in field.places { @places[at].follow(place, elapsed) }
  for edit flight in @flights { flight.age_ms += elapsed }
  @flights.retain(flight => flight.age_ms < flight_ms + hold_ms)
}

fn Moves.follow(edit self, place: Place, elapsed: Elapsed) {
  (goal, stride) = (walk_toward(place), fraction(elapsed, bolt_ms))
  @walk = goal.clamp(@walk - stride, @walk + stride)
  @is_bolting = @walk > goal
  @catching_ms = max(0, @catching_ms - elapsed)
  @gone_ms = if place.has_sheep() { min(leaving_ms, @gone_ms + elapsed) } else { 0 }
}

// She sets out when half of the fielder's grace has gone.
fn walk_toward(place: Place) -> F64 {
  if place.has_sheep() { return 1.0 }
  nearest_approach * (1.0 - fraction(place.grace, full_grace / 2))
}

fn fraction(part: Int, whole: Int) -> F64 { min(1.0, F64(part) / F64(whole)) }

// A page that's busy drawing would bowl the book's balls late. So each cue comes with a forecast,
// whose knocks are booked on the sound's own clock. This sees that each sounds just once, whether
// that clock or the page reaches it first.
import ../field { Position }
import ../forecast { Due, Forecast }

// Only this much of a forecast is booked. The rest is there because a switch of strict time can put
// off a ball that has just sounded, by as much as a round.
pub const reach_ms = 250

// The `early` balls have sounded, but the page has yet to bowl them.
pub type Timetable { pub readonly booked: List<Due> = [], early: List<Due> = [] }

pub fn Timetable.new() -> Timetable { Timetable {} }

// The sound has run for `heard_ms` since the last forecast, and the rest of the bookings have been
// cancelled. Gives the knocks to add to the cable's tallies, with those that were heard first.
pub fn Timetable.revise(
  edit self,
  heard_ms: Int,
  take knocks: List<Position>,
  forecast: Forecast,
) -> List<Position> {
  heard = @booked.filter(ball => ball.in_ms <= heard_ms)
  early = (@early + heard).map(ball => Due { ..ball, in_ms: ball.in_ms - forecast.passed_ms })
  for ball in early {
    if ball.in_ms <= 0 and knocks.find(ball.at) is some(i) { _ = knocks.remove(i) }
  }

  sounded = early.map(ball => ball.number)
  @early = forecast.balls.filter(ball => sounded.has(ball.number))
  @booked = forecast.balls.filter(
    ball => not forecast.is_held and ball.in_ms <= reach_ms and not sounded.has(ball.number)
  )
  heard.map(ball => ball.at) + knocks
}

// Everyone who is on the green, in the middle of whatever they're doing.
import math { pi }
import ./commentary
import ./field { Position, place_count }
import ./game
import ./motion { Flight }
import ./print/dog { Dog }
import ./print/fielder { Fielder }
import ./print/geometry { Point }
import ./print/layout { Layout }
import ./print/official { Call, Official, Pitch }
import ./print/sheep { Sheep }

const raised_hands = Point(1.0, -92.0)

pub view Figures(layout: Layout) {
  <g class="figures" aria-hidden="true">
    <UmpireAtWork layout={layout}/>
    for at in 0..place_count {
      <JostledFielder at={at} layout={layout}/>
      <WalkingSheep at={at} layout={layout}/>
    }
    for i, flight in game.movement.flights key i {
      if flight.is_from_book {
        <BookBall flight={flight} layout={layout}/>
      } else {
        <FlyingBall flight={flight} layout={layout}/>
      }
    }
    if game.call_dog.running { <Dog layout={layout}/> }
  </g>
}

view UmpireAtWork(layout: Layout) {
  live target: Position? = match game.duty {
    :conducting(at) | :counting(at) => at
    else => game.movement.flights.last()?.to
  }

  <g transform="translate(0 24)">
    <Pitch length={layout.pitch_length}/>
    <Official
      caps={game.sheep_count}
      aim={@target.map(at => layout.place(at))}
      is_asleep={game.duty == :asleep}
    />
    if commentary.umpire_says(game.current.has_begun, game.duty) is some(words) {
      <Call words={words}/>
    }
  </g>
}

// This is 1 if the place's sheep comes in from the left, and -1 if from the right.
fn heading(at: Position, layout: Layout) -> F64 { (layout.place(at).x - layout.gate(at).x).sign() }

// He leans away from a sheep that's close, and fades into the cloth once she has his place.
view JostledFielder(at: Position, layout: Layout) {
  live moves = game.movement.places[at]
  live shove = heading(at, layout) * (max(0.0, @moves.walk - 0.4) + 0.5 * @moves.departure())
  live spot = layout.place(at) + Point(90.0 * @shove, 0.0)

  if @moves.departure() < 1.0 {
    <g
      id="fielder-{at}"
      transform="{@spot.translation()} rotate({35.0 * @shove})"
      opacity={(1.0 - @moves.departure()).powi(3)}
    >
      <Fielder at={at} reach={@moves.reach()} wool={game.current.field.places[at].wool}/>
    </g>
  }
}

view WalkingSheep(at: Position, layout: Layout) {
  live walk = game.movement.places[at].walk
  live spot = layout.gate(at).toward(layout.place(at), @walk)
  live size = 0.58 + 0.42 * @walk
  live facing = heading(at, layout) * (if game.movement.places[at].is_bolting { -1.0 } else { 1.0 })

  <g id="sheep-{at}" transform="{@spot.translation()} scale({@facing * @size} {@size})">
    <Sheep part={game.parts[at]} swing={22.0 * (14.0 * pi * @walk).sin()}/>
  </g>
}

view FlyingBall(flight: Flight, layout: Layout) {
  live hands = layout.place(flight.to) + raised_hands

  for i in 1..12 {
    along = F64(i) / 12.0
    if along < flight.progress() {
      <circle class="cream" r={2.0 + 4.0 * along} transform={arc_to(@hands, along).translation()}/>
    }
  }
  <g class="ball" transform={arc_to(@hands, flight.progress()).translation()}>
    <circle r="13"/>
    <path d="M-7 -9Q3 -3 6 10"/>
  </g>
}

// It's a spinning leaf of the book, and leaves no trail.
view BookBall(flight: Flight, layout: Layout) {
  live spot = arc_to(layout.place(flight.to) + raised_hands, flight.progress())

  <path
    class="leaf"
    d="M0 -21L21 0L0 21L-21 0ZM-10 -4H10M-10 4H10"
    transform="{@spot.translation()} rotate({180.0 * flight.progress()})"
  />
}

fn arc_to(target: Point, along: F64) -> Point {
  target * along - Point(0.0, 260.0 * along * (1.0 - along))
}

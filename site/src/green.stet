// Everyone who is on the green, and the places that can be touched.
import ./field { Position, place_count }
import ./figures { Figures }
import ./game
import ./keys
import ./print/layout { Layout }
import ./print/roundel { Roundel, Tag }

const place_names = [
  "Long stop", "Third man", "Fine leg", "Gully", "Square leg", "Point",
  "Midwicket", "Cover", "Cow corner", "Long off", "Long on",
]

pub view Green(layout: Layout) {
  <svg
    class="green green-{layout.name}"
    viewBox={layout.view_box()}
    role="group"
    aria-label="The green"
  >
    for at in 0..place_count { <PlaceButton at={at} layout={layout}/> }
    <Figures layout={layout}/>
    for at in 0..place_count { <PlaceTag at={at} layout={layout}/> }
  </svg>
}

// A press sounds as it goes down. A click with no press behind it comes from a screen reader.
view PlaceButton(at: Position, layout: Layout) {
  live place = game.current.field.places[at]
  live note = game.choices.tuning.note_name(at)
  live occupant = if @place.has_sheep() { "sheep" } else { "fielder" }

  <g
    id="place-{at}"
    class="place"
    class.taken={@place.has_sheep()}
    class.soloist={game.parts[at] == :solo}
    role="button"
    tabindex="0"
    aria-label="{place_names[at]}, {@note}, {@occupant}"
    transform={layout.place(at).translation()}
    on.pointerdown={if event.button == 0 { game.throw_to(at) }}
    on.click={if event.click_count == 0 { game.throw_to(at) }}
    on.keydown.enter={if not event.repeat { game.throw_to(at) }}
    on.keydown.space.prevent={if not event.repeat { game.throw_to(at) }}
  >
    <Roundel place={@place}/>
  </g>
}

// It's printed over the figures, so that no sheep hides it, but is part of the place to a finger.
view PlaceTag(at: Position, layout: Layout) {
  <g
    id="tag-{at}"
    aria-hidden="true"
    transform={layout.place(at).translation()}
    on.pointerdown={if event.button == 0 { game.throw_to(at) }}
  >
    <Tag key_label={keys.labels[at]} note={game.choices.tuning.note_name(at)}/>
  </g>
}

import ./field { place_count }
import ./game
import ./keys
import ./speaker { BrowserSpeaker, Speaker }

with Speaker = BrowserSpeaker {}

view Page() {
  // The first touch may only start the sound as it ends.
  <main on.keydown={keys.press(event)} on.pointerup={Speaker.wake()}>
    for at in 0..place_count {
      <button
        id="place-{at}"
        class.taken={game.current.has_sheep(at)}
        on.pointerdown={game.throw_to(at)}
      >
        {keys.labels[at]}
      </button>
    }
    if not game.has_sound {
      <p role="alert">
        "The sound couldn't start. It needs a recent browser and an https address."
      </p>
    }
  </main>
}

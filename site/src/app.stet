import ./book { Book }
import ./commentary
import ./controls { Controls }
import ./field { Field }
import ./fingers
import ./game
import ./green { Green }
import ./keeping
import ./keys
import ./notices { Notices }
import ./print/cloth { Ground, Repeat }
import ./print/crackle { Crackle }
import ./print/layout { Layout }
import ./scorebook { Scorebook }
import ./session { Session }
import ./speaker { BrowserSpeaker, Speaker }

with Speaker = BrowserSpeaker {}

// No handler or task can change the field or the choices without a cue, or send a cue of its own.
claim never uses Session.apply except [game.play]
claim never uses Speaker.play except [game.play]
claim never uses Session.new except [game.state]
claim never uses Field.throw_to except [game.play]
claim never uses Field.wait except [game.play]
claim never uses Field.new except [game.play, game.state]
claim never uses Scorebook.write except [game.play]
claim never uses Scorebook.press except [game.play]
claim never uses Scorebook.wait except [game.play]
claim never uses Scorebook.set_strict except [game.play]

// There's one way to save over the player's book, so the claims along it cover every write:
// take_change calls save, which calls store, which sets the storage.
claim never uses keeping.save except [keeping.take_change]
claim never uses keeping.store except [keeping.save]
claim never uses Storage.set except [keeping.store]

var shape = Layout.wide

task fit_window {
  loop {
    (width, height) = Window.size()
    @shape = Layout.for_window(width, height)
    await Window.wait_for(["resize"])
  }
}

view Page() {
  // The first touch may only start the sound as it ends.
  <main
    class="light"
    on.mount={fingers.listen()}
    on.keydown={keys.press(event)}
    on.pointerup={Speaker.wake()}
  >
    <header class="selvedge">
      <h1>"Sheep Take the Field"</h1>
      <div class="commentary">
        // Room is always kept for the longest words, so that none can move the green.
        for words in [commentary.welcome, commentary.no_sound] { <p class="room">{words}</p> }
        if game.has_sound {
          <p role="status">
            {commentary.scorer_says(game.current.has_begun, game.sheep_count, game.duty)}
          </p>
        } else {
          <p role="alert">{commentary.no_sound}</p>
        }
      </div>
    </header>
    <div class="cloth" class.dusk={game.duty == :asleep}>
      <Ground layout={@shape}/>
      <Repeat layout={@shape} grazing={game.grazing}/>
      <Green layout={@shape}/>
      <Crackle/>
    </div>
    <Book/>
    <Notices/>
    <Controls/>
  </main>
}

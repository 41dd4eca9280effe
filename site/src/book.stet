// The scorebook and its buttons, which are printed below the green.
import ./commentary
import ./game
import ./keeping
import ./print/score { Bookmark, Score }

pub view Book() {
  live status = game.book.status
  live finished = game.book.phrase
  live unfinished = game.book.unfinished
  live is_taking = @status is :waiting | :recording

  <section class="book" aria-label="Scorebook">
    <div class="buttons">
      <RecordButton is_taking={@is_taking}/>
      <button
        aria-disabled={@status == :empty}
        aria-keyshortcuts="2"
        on.click={game.press(:play_or_stop)}
      >
        if @status is :empty | :stopped { "Play" } else { "Stop" }
        <span class="shortcut" aria-hidden="true">"2"</span>
      </button>
      // A key that's held mustn't rub out take after take.
      <button
        aria-disabled={@status == :empty}
        on.click={game.press(:rub_out)}
        on.keydown.enter={if event.repeat { event.prevent_default() }}
      >
        "Rub out"
      </button>
      <button on.click={keeping.copy_link()}>"Copy link"</button>
    </div>
    <div>
      <p class="entry">
        <strong aria-live="polite" aria-atomic="true">
          {commentary.book_says(@status, game.book.is_full())}
        </strong>
        <span>{commentary.book_holds(game.book)}</span>
      </p>
      <div class="score" class.taking={@is_taking} aria-hidden="true">
        <Score finished={@finished.balls} unfinished={@unfinished} length_ms={@finished.length_ms}/>
        if @status != :empty {
          <Bookmark position_ms={game.book.position_ms} length_ms={@finished.length_ms}/>
        }
      </div>
    </div>
  </section>
}

// It marks a beat, so like a place it acts as it goes down. The click that follows mustn't undo
// that, but a keyboard or a screen reader may send just the click.
view RecordButton(is_taking: Bool) {
  var is_down = false

  <button
    class="record"
    aria-pressed={is_taking}
    aria-keyshortcuts="1"
    on.pointerdown={
      @is_down = event.button == 0
      if @is_down { game.press(:record) }
    }
    on.click={if not replace(edit @is_down, false) { game.press(:record) }}
    on.keydown={
      if event.key is not "Enter" | " " { return }
      @is_down = false
      if event.repeat and event.key == "Enter" { event.prevent_default() }
    }
  >
    "Record"
    <span class="shortcut" aria-hidden="true">"1"</span>
  </button>
}

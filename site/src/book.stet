// The scorebook and its buttons, which are printed below the green.
import ./commentary
import ./game
import ./keeping
import ./print/score { Bookmark, Score }

pub view Book() {
  live status = game.book.status
  live finished = game.book.phrase
  live unfinished = game.book.unfinished
  live is_taking = @status is :waiting | :recording

  <section class="book" aria-label="Scorebook">
    <div class="buttons">
      // It marks a beat, so like a place it acts as it goes down.
      <button
        class="record"
        aria-pressed={@is_taking}
        aria-keyshortcuts="1"
        on.pointerdown={if event.button == 0 { game.press(:record) }}
        on.click={if event.click_count == 0 { game.press(:record) }}
        on.keydown.enter={if event.repeat { event.prevent_default() }}
      >
        "Record"
        <span class="shortcut" aria-hidden="true">"1"</span>
      </button>
      <button
        aria-disabled={@status == :empty}
        aria-keyshortcuts="2"
        on.click={game.press(:play_or_stop)}
      >
        if @status is :empty | :stopped { "Play" } else { "Stop" }
        <span class="shortcut" aria-hidden="true">"2"</span>
      </button>
      // A key that's held mustn't rub out take after take.
      <button
        aria-disabled={@status == :empty}
        on.click={game.press(:rub_out)}
        on.keydown.enter={if event.repeat { event.prevent_default() }}
      >
        "Rub out"
      </button>
      <button on.click={keeping.copy_link()}>"Copy link"</button>
    </div>
    <div>
      <p class="entry">
        <strong aria-live="polite" aria-atomic="true">
          {commentary.book_says(@status, game.book.is_full())}
        </strong>
        <span>{commentary.book_holds(game.book)}</span>
      </p>
      <div class="score" class.taking={@is_taking} aria-hidden="true">
        <Score finished={@finished.balls} unfinished={@unfinished} length_ms={@finished.length_ms}/>
        if @status != :empty {
          <Bookmark position_ms={game.book.position_ms} length_ms={@finished.length_ms}/>
        }
      </div>
    </div>
  </section>
}

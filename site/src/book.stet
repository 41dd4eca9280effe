// The scorebook and its buttons, which are printed below the green.
import ./commentary
import ./fingers { BeatButton }
import ./game
import ./keeping
import ./phrase { Ball, Length }
import ./print/score { Bookmark, Mark, Score }
import ./steps { time_of }

pub view Book() {
  live status = game.book.status
  live finished = game.book.phrase
  live unfinished = game.book.unfinished
  live is_taking = @status is :waiting | :recording

  // A first take has no steps until it has a length.
  live has_steps = game.book.is_strict and not @finished.balls.is_empty()
  live dry_marks = marks_of(@finished.balls, @finished.length_ms, @has_steps)
  live wet_marks = marks_of(@unfinished, @finished.length_ms, @has_steps)

  <section class="book" aria-label="Scorebook">
    <div class="buttons">
      <BeatButton
        class="record"
        aria-pressed={@is_taking}
        aria-keyshortcuts="1"
        on.press={game.press(:record)}
      >
        "Record"
        <span class="shortcut" aria-hidden="true">"1"</span>
      </BeatButton>
      <button
        aria-disabled={@status == :empty}
        aria-keyshortcuts="2"
        on.click={game.press(:play_or_stop)}
      >
        if @status is :empty | :stopped { "Play" } else { "Stop" }
        <span class="shortcut" aria-hidden="true">"2"</span>
      </button>
      // A key that's held mustn't rub out take after take.
      <button
        aria-disabled={@status == :empty}
        on.click={game.press(:rub_out)}
        on.keydown.enter={if event.repeat { event.prevent_default() }}
      >
        "Rub out"
      </button>
      <button on.click={keeping.copy_link()}>"Copy link"</button>
    </div>
    <div class="paper">
      <p class="entry">
        <strong aria-live="polite" aria-atomic="true">
          {commentary.book_says(@status, game.book.is_full())}
        </strong>
        <span>{commentary.book_holds(game.book)}</span>
      </p>
      <div class="score" class.taking={@is_taking} aria-hidden="true">
        <Score finished={@dry_marks} unfinished={@wet_marks} length_ms={@finished.length_ms}/>
        if @status != :empty {
          <Bookmark position_ms={game.book.position_ms} length_ms={@finished.length_ms}/>
        }
      </div>
      <StrictSwitch is_on={game.choices.is_strict}/>
    </div>
  </section>
}

fn marks_of(balls: [Ball], length_ms: Length, has_steps: Bool) -> List<Mark> {
  require balls.all(ball => ball.ms < length_ms)

  balls.map(ball => Mark { ms: time_of(ball, length_ms, has_steps), at: ball.at })
}

view StrictSwitch(is_on: Bool) {
  <label class="strict">
    <span class="name">"Strict time"</span>
    <input
      type="checkbox"
      role="switch"
      aria-keyshortcuts="3"
      checked={is_on}
      on.change={game.set_strict(checked)}
    />
    <span class="state" aria-hidden="true">
      if is_on { "On" } else { "Off" }
    </span>
    <span class="shortcut" aria-hidden="true">"3"</span>
  </label>
}

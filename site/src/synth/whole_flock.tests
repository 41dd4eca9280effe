// Listens to all eleven sheep, singing the parts that the umpire really gives them.
import ../field { Position }
import ../session { Choices, Session }
import ../tuning { Tuning }
import ../umpire { Habit }
import ./mixer { Mixer }
import ./helpers/recording { Tape, block_frames, blocks_in_take, device_rates }

type Performance { session: Session, mixer: Mixer, rate: F64, ms: F64 = 0.0 }

// It begins as the first sheep arrives, and the others follow `gap_ms` apart.
fn Performance.new(tuning: Tuning, habit: Habit, rate: F64, gap_ms: u32) -> Performance {
  var session = Session()
  _ = session.apply(:choose(Choices { tuning, habit, patience: :peckish }))
  for at in 0..11 {
    _ = session.apply(:throw_to(at))
    _ = session.apply(:wait(gap_ms))
  }

  while session.innings.field.sheep_count() == 0 { _ = session.apply(:wait(1)) }
  Performance { session, mixer: Mixer(rate), rate }
}

// Also says whether the whole flock was on the field throughout.
fn Performance.record_take(edit self) -> (Tape, Bool) {
  var tape = Tape { rate: @rate }, is_whole = true
  for _ in 0..blocks_in_take(@rate) {
    from_ms = @ms.floor()
    @ms += 1000.0 * F64(block_frames) / @rate
    @mixer.follow(@session.apply(:wait(u32((@ms - from_ms).to_int_clamped(0, 1000)))))
    is_whole = is_whole and @session.innings.field.sheep_count() == 11
    tape.add_block(edit @mixer)
  }

  (tape, is_whole)
}

// This runs for long enough that the umpire can fall asleep, and every sheep then take a breath.
fn expect_soft_and_clear(tuning: Tuning, habit: Habit, rate: F64, gap_ms: u32) {
  var performance = Performance(tuning, habit, rate, gap_ms), whole_takes = 0
  while performance.ms < 21_000.0 {
    (tape, is_whole) = performance.record_take()

    // The limiter only acts at 0.75, so it's idle even through the umpire's knocks.
    expect tape.peak() < 0.6 and tape.rms() < 0.1
    if not is_whole { continue }
    whole_takes += 1

    // A throat makes nothing above 3,600 Hz, so whatever is up there is clipping or clicks.
    spectrum = tape.spectrum()
    expect spectrum.above(4_000.0) < 0.002 * spectrum.above(0.0)
    expect spectrum.above(2_000.0) < 0.08 * spectrum.above(0.0)

    // No note is lost, or drowned by another.
    notes = List.filled_by(11, at => spectrum.around(tuning.hertz(at)))
    for note in notes {
      expect note > 0.003 and notes.all(other => other < 12.0 * note)
    }
  }

  expect whole_takes >= 10
}

test "a flock that arrives all at once is soft and clear, on any device and under any umpire" {
  set_time_limit(5m)
  (tuning, habit) = (each(Tuning.all), each(Habit.all))
  expect_soft_and_clear(tuning, habit, each(device_rates), 0)
}

test "so is a flock that arrives one by one, with its breaths out of step" {
  set_time_limit(5m)
  expect_soft_and_clear(each(Tuning.all), each(Habit.all), 48_000.0, 310)
}

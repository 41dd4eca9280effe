// Waits are drawn in tenths of a second, so that they often end with only some sheep on the field.
type Step = throw_to(Position) | wait(tenths: u8) | call_dog | choose(Choices)

// The README's rules, with each fielder's time kept as the milliseconds that a saintly flock
// allows.
type Model {
  left_ms: [Int; 11] = [
    20_000, 45_000, 32_500, 22_500, 40_000, 27_500, 35_000, 25_000, 30_000, 42_500, 37_500,
  ],
  wool: [Int; 11] = [0; 11],
  has_begun: Bool = false,
  // The balls that the umpire may still hit.
  balls: Int = 0,
}

fn Model.throw_to(edit self, at: Int) {
  if @left_ms[at] <= 0 { @wool[at] += 1 }
  @left_ms[at] = 20_000
  @has_begun = true
}

fn Model.wait_a_tenth(edit self, patience: Patience) {
  if not @has_begun { return }
  for edit ms in @left_ms { ms -= [500, 250, 100][Int(patience)] }
  if @left_ms.all(ms => ms <= 0) { @balls = 6 }
}

fn Model.agrees_with(self, session: Session, cue: Cue) -> Bool {
  cue.parts.map(part => part != :silent) == @left_ms.map(ms => ms <= 0)
    and session.innings.field.places.map(place => place.wool) == @wool
}

test "any play leaves the drones and the wool that a plain model has" (steps: List<Step>) {
  var session = Session(), model = Model {}, chosen = Choices {}
  for step in steps {
    match step {
      :throw_to(at) => {
        model.throw_to(at)
        model.balls = 0
        cue = session.apply(:throw_to(at))
        expect cue.knocks == [at] and model.agrees_with(session, cue)
      }
      :wait(tenths) => for _ in 0..tenths {
        model.wait_a_tenth(chosen.patience)
        cue = session.apply(:wait(100))
        for at in cue.knocks {
          expect chosen.habit == :plays_on and model.balls > 0
          model.throw_to(at)
          model.balls -= 1
        }

        expect cue.tuning == chosen.tuning and model.agrees_with(session, cue)
      }
      :call_dog => {
        model = Model {}
        cue = session.apply(:call_dog)
        expect cue.knocks == [] and model.agrees_with(session, cue)
      }
      :choose(choices) => {
        if choices.habit != chosen.habit { model.balls = 0 }
        chosen = choices
        cue = session.apply(:choose(choices))
        expect cue.knocks == [] and cue.tuning == chosen.tuning and model.agrees_with(session, cue)
      }
    }
  }
}

test "a new tuning or patience doesn't disturb the umpire" {
  var session = Session()
  choices = Choices { habit: :counts_sheep }
  for move in [Move.choose(choices), :throw_to(0), :wait(17_999), :wait(1), :wait(4_000)] {
    _ = session.apply(move)
  }

  expect session.innings.duty(:counts_sheep) == :counting(5)
  _ = session.apply(:choose(Choices { ..choices, tuning: :drizzle, patience: :saintly }))
  expect session.innings.duty(:counts_sheep) == :counting(5)
}

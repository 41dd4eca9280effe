// An innings joins the field to the umpire, and says what every place should be singing.
import ./field { Elapsed, Field, Patience, Position, place_count }
import ./umpire { Duty, Habit, Umpire }

// How a place's sheep is singing, if it has one.
pub type Part = silent | lullaby | hum | chorus | solo

pub type Innings {
  pub readonly field: Field,
  umpire: Umpire,
  pub readonly has_begun: Bool = false,
  grazed_ms: Size = 0,
}
  // A browser allows no sound before the first key, so no sheep may come on before it.
  claim @has_begun or (every place in @field.places { not place.has_sheep() })
  // Only time changes the cloth.
  claim every method except [wait] { @grazed_ms == old @grazed_ms }

pub fn Innings.new() -> Innings {
  claim not result.has_begun and result.grazing() == 0
  claim every place in result.field.places { place.wool == 0 }

  Innings { field: Field(), umpire: Umpire() }
}

pub fn Innings.has_sheep(self, at: Position) -> Bool { @field.places[at].has_sheep() }

// The seconds that each sheep has spent on the field, all added up.
pub fn Innings.grazing(self) -> Size { @grazed_ms / 1000 }

fn Innings.is_umpire_alone(self) -> Bool {
  claim result == (every at in 0..place_count { @has_sheep(at) })

  @field.places.all(place => place.has_sheep())
}

pub fn Innings.throw_to(edit self, at: Position) {
  claim @has_begun
  claim @field.places[at] == (old @field.places[at]).after_catch()
  claim every other in 0..place_count {
    other == at or @field.places[other] == old @field.places[other]
  }

  // The player always takes over from the umpire.
  claim every habit: Habit { @duty(habit) == :standing }

  @has_begun = true
  @field.throw_to(at)
  @umpire.interrupt()
}

// The book's balls act as the player's do. Two that reach a place together make one catch.
pub fn Innings.throw_to_each(edit self, targets: [Position]) {
  claim @has_begun == (old @has_begun or targets != [])
  claim if targets == [] {
    identical(self, old self)
  } else {
    every habit: Habit { @duty(habit) == :standing }
  }

  claim every at, place in old @field.places {
    @field.places[at] == if targets.has(at) { place.after_catch() } else { place }
  }

  for target in targets { @throw_to(target) }
}

// He begins a new habit from its start.
pub fn Innings.interrupt_umpire(edit self) {
  claim identical(self, Innings { ..old self, umpire: @umpire })

  @umpire.interrupt()
}

// Gives the place that the umpire hits a ball to, if he does.
pub fn Innings.wait(edit self, elapsed: Elapsed, patience: Patience, habit: Habit) -> Position? {
  claim @has_begun == old @has_begun
  claim if not @has_begun { result is none and identical(self, old self) }
  claim every at in 0..place_count {
    waited = (old @field.places[at]).after_wait(elapsed, patience)
    if result == some(at) {
      @field.places[at] == waited.after_catch() and not @has_sheep(at)
    } else if @has_begun {
      @field.places[at] == waited
    }
  }

  // No sheep ever goes without a ball, or without leaving her wool.
  claim every at in 0..place_count {
    if old @has_sheep(at) and not @has_sheep(at) {
      result == some(at) and @field.places[at].wool == old @field.places[at].wool + 1
    }
  }

  // He never starts to play while anyone else is on the field.
  claim if result is not none {
    habit == :plays_on
      and (old @umpire.is_mid_over()
        or (every at in 0..place_count {
          (old @field.places[at]).after_wait(elapsed, patience).has_sheep()
        }))
  }

  // Only a ball begins or ends an over.
  claim if result is none { @umpire.is_mid_over() == old @umpire.is_mid_over() }

  // Each sheep grazes for as long as she's on the field, and nobody else does.
  claim @grazed_ms - old @grazed_ms
    == elapsed * (old @field.places).count(place => place.has_sheep())
  claim if elapsed <= 1000 { 0 <= @grazing() - old @grazing() <= 11 }

  if not @has_begun { return none }
  @grazed_ms += Int(elapsed) * @field.sheep_count()
  @field.wait(elapsed, patience)
  target = try @umpire.wait(elapsed, habit, @is_umpire_alone())
  @field.throw_to(target)
  target
}

pub fn Innings.duty(self, habit: Habit) -> Duty {
  claim if @is_umpire_alone() { result != :standing } else { result is :standing | :batting }
  claim if @is_umpire_alone() {
    match habit {
      :conducts => result is :conducting(_)
      :counts_sheep => result is :counting(_) | :asleep
      :plays_on => result == :batting
    }
  }

  @umpire.duty(habit, @is_umpire_alone())
}

// A note drones exactly when a sheep occupies its place, whatever the umpire is up to.
pub fn Innings.parts(self, habit: Habit) -> [Part; place_count] {
  claim every at in 0..place_count { (result[at] != :silent) == @has_sheep(at) }

  // A solo is loud, so there's only ever one, and the others make room for it.
  claim every at in 0..place_count {
    if result[at] == :solo {
      every other in 0..place_count { other == at or result[other] == :chorus }
    }
  }

  duty = @duty(habit)
  var parts = [Part.silent; place_count]
  for at in 0..place_count {
    if @has_sheep(at) { parts[at] = part_of_sheep(at, duty) }
  }

  parts
}

fn part_of_sheep(at: Position, duty: Duty) -> Part {
  match duty {
    :conducting(soloist) => if at == soloist { :solo } else { :chorus }
    :counting(reached) => if at <= reached { :lullaby } else { :hum }
    :asleep => :lullaby
    :standing | :batting => :hum
  }
}

// How the cloth's repeat of cricketers becomes a repeat of sheep, as the flock grazes it.

pub const last_stage = 5

// A figure is a cricketer at stage 0, and a sheep at the last.
pub type Stage = Int where 0 <= it <= last_stage

// How long a figure holds out. Grazing is counted in seconds for each sheep on the field.
pub const most_resistance = 500
pub type Resistance = Int where 0 <= it <= most_resistance

const grazing_per_stage = 36

pub fn stage_of(resistance: Resistance, grazing: Size) -> Stage {
  ((grazing - resistance) / grazing_per_stage).clamp(0, last_stage)
}

// Every figure starts as a cricketer and ends as a sheep, and never skips a stage or goes back.
pub proof fn change_is_gradual(resistance: Resistance, grazing: u32, a_second_later: u32) {
  require grazing <= a_second_later <= grazing + 11
  claim stage_of(resistance, 0) == 0 and stage_of(resistance, 700) == last_stage
  claim 0 <= stage_of(resistance, a_second_later) - stage_of(resistance, grazing) <= 1
}

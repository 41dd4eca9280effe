// What's said about the innings, by the scorer and by the umpire.
import ./umpire { Duty }

const numbers = [
  "No", "One", "Two", "Three", "Four", "Five", "Six", "Seven", "Eight", "Nine", "Ten", "Eleven",
]

pub table scorer_says(has_begun: Bool, sheep: Int, duty: Duty) -> Text {
  false | _ | _              => "Press a fielder's key, or touch him. Leave one out, and a sheep will sing his note."
  _     | _ | :conducting(_) => "All out. The umpire conducts the flock."
  _     | _ | :counting(_)   => "All out. The umpire is counting sheep."
  _     | _ | :asleep        => "Bad light. The flock has hummed the umpire to sleep."
  _     | _ | :batting       => "The umpire has an over to himself."
  _     | 0 | _              => "Eleven men on the field. The sheep are watching."
  _     | 1 | _              => "One sheep is humming the note you left out."
  _     | _ | _              => "{numbers[sheep]} sheep are humming the notes you left out."
}

pub fn umpire_says(has_begun: Bool, duty: Duty) -> Text? {
  match duty {
    :counting(reached) => "{numbers[reached + 1]}…"
    :asleep => "z z z"
    else => if has_begun { none } else { "Play!" }
  }
}

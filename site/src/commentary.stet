// What's said about the innings, by the scorer and by the umpire.
import ./scorebook { Scorebook, Status }
import ./umpire { Duty }

const numbers = [
  "No", "One", "Two", "Three", "Four", "Five", "Six", "Seven", "Eight", "Nine", "Ten", "Eleven",
]

pub const welcome =
  "Press a fielder's key, or touch him. Leave one out, and a sheep will sing his note."

pub const no_sound = "There's no sound. Try reloading, in a recent browser and at an https address."

pub table scorer_says(has_begun: Bool, sheep: Int, duty: Duty) -> Text {
  false | _ | _              => welcome
  _     | _ | :conducting(_) => "All out. The umpire conducts the flock."
  _     | _ | :counting(_)   => "All out. The umpire is counting sheep."
  _     | _ | :asleep        => "Bad light. The flock has hummed the umpire to sleep."
  _     | _ | :batting       => "The umpire has an over to himself."
  _     | 0 | _              => "Eleven men on the field. The sheep are watching."
  _     | 1 | _              => "One sheep is humming the note you left out."
  _     | _ | _              => "{numbers[sheep]} sheep are humming the notes you left out."
}

pub fn umpire_says(has_begun: Bool, duty: Duty) -> Text? {
  match duty {
    :counting(reached) => "{numbers[reached + 1]}…"
    :asleep => "z z z"
    else => if has_begun { none } else { "Play!" }
  }
}

pub table book_says(status: Status, is_full: Bool) -> Str {
  :empty     | _     => "Empty. Record a phrase."
  :waiting   | _     => "Waiting for your first throw."
  :recording | false => "Recording."
  :recording | true  => "Recording, but the book is full."
  :playing   | false => "Playing."
  :playing   | true  => "Playing. The book is full."
  :stopped   | false => "Stopped."
  :stopped   | true  => "Stopped. The book is full."
}

pub fn book_holds(book: Scorebook) -> Text {
  balls = book.balls().size.with_noun("ball", "balls")
  if book.phrase.balls.is_empty() {
    return if book.is_going() { balls } else { "" }
  }

  "{balls} in {(F64(book.phrase.length_ms) / 1000.0).to_fixed(1)} s"
}

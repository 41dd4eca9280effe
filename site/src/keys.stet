// The eleven keys of the home row. They go by position, so any keyboard layout has them in a line.
import ./field { Position }
import ./game

const codes = [
  "KeyA", "KeyS", "KeyD", "KeyF", "KeyG", "KeyH", "KeyJ", "KeyK", "KeyL", "Semicolon", "Quote",
]

// On another layout, each label corrects itself when its key is pressed.
pub var labels: List<Text> = ["a", "s", "d", "f", "g", "h", "j", "k", "l", ";", "'"]

pub fn press(event: KeyEvent) {
  if event.ctrl or event.meta or event.alt { return }
  if event.key == "Escape" { game.call_dog() }
  at = Position(codes.find(event.code) else return)

  // Firefox would open its search bar for the quote key.
  event.prevent_default()
  if event.repeat { return }

  game.throw_to(at)
  if not event.shift and event.key.char_count() == 1 { @labels[at] = event.key }
}

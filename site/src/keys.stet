// The eleven keys of the home row, and the book's three. They go by position, so any keyboard
// layout has them in a line.
import ./field { Position }
import ./game
import ./scorebook { Button }

const codes = [
  "KeyA", "KeyS", "KeyD", "KeyF", "KeyG", "KeyH", "KeyJ", "KeyK", "KeyL", "Semicolon", "Quote",
]

// On another layout, each label corrects itself when its key is pressed.
pub var labels: List<Text> = ["a", "s", "d", "f", "g", "h", "j", "k", "l", ";", "'"]

type Shortcut = press(Button) | switch_strict_time

table shortcut_for(code: Str) -> Shortcut? {
  "Digit1" => :press(:record)
  "Digit2" => :press(:play_or_stop)
  "Digit3" => :switch_strict_time
  else     => none
}

fn follow(shortcut: Shortcut) {
  match shortcut {
    :press(button) => game.press(button)
    :switch_strict_time => game.set_strict(not game.choices.is_strict)
  }
}

pub fn press(event: KeyEvent) {
  if event.ctrl or event.meta or event.alt { return }
  if event.key == "Escape" { game.call_dog() }
  if shortcut_for(event.code) is some(shortcut) {
    event.prevent_default()
    if not event.repeat { follow(shortcut) }
  }

  at = Position(codes.find(event.code) else return)

  // Firefox would open its search bar for the quote key.
  event.prevent_default()
  if event.repeat { return }

  game.throw_to(at)
  if not event.shift and event.key.char_count() == 1 { @labels[at] = event.key }
}

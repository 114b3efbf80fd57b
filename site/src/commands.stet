// The keyboard shortcuts that work anywhere on the page.
import widgets/shortcuts { Command }

import ./game
import ./hands
import ./headphones

pub type Order = rehearse | roll | cut | flip | twist_left | twist_right | skip_waits | mute

pub const all: List<Command<Order>> = [
  Command { id: :flip, label: "Flip the microphone", keys: "f" },
  Command { id: :twist_left, label: "Twist it left", keys: "a" },
  Command { id: :twist_right, label: "Twist it right", keys: "d" },
  Command { id: :rehearse, label: "Rehearse", keys: "h" },
  Command { id: :roll, label: "Roll a take", keys: "r" },
  Command { id: :cut, label: "Cut", keys: "escape" },
  Command { id: :skip_waits, label: "Skip waits on or off", keys: "s" },
  Command { id: :mute, label: "Sound on or off", keys: "m" },
]

var listener = shortcuts.Listener()

pub fn press(event: KeyEvent) {
  if numbered_line(event) is some(line) and line < game.scene.lines.size {
    event.prevent_default()
    if event.shift { game.rehearse(line: line) } else { game.roll(line: line) }
    return
  }

  order = @listener.press(event, all) else return

  // A held key goes on twisting, but does anything else just once.
  if event.repeat and order is not (:twist_left | :twist_right) { return }
  match order {
    :rehearse => game.rehearse()
    :roll => game.roll()
    :cut => game.cut()
    :flip => hands.flip()
    :twist_left => hands.twist(-1)
    :twist_right => hands.twist(1)
    :skip_waits => game.toggle_skipping()
    :mute => headphones.toggle_mute()
  }
}

// The keys 1 to 9 and then 0 stand for the lines. What they type with Shift depends on the
// keyboard, so they're known by their place on it.
fn numbered_line(event: KeyEvent) -> Size? {
  if event.ctrl or event.alt or event.meta or event.repeat { return none }
  digit = try event.code.strip_prefix("Digit")
  ["1", "2", "3", "4", "5", "6", "7", "8", "9", "0"].find(digit)
}

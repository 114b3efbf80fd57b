// The keyboard shortcuts that work anywhere on the page.
import widgets/shortcuts { Command }

import ./game
import ./hands
import ./headphones

pub type Order = rehearse | roll | cut | flip | twist_left | twist_right | mute

pub const all: List<Command<Order>> = [
  Command { id: :flip, label: "Flip the microphone", keys: "f" },
  Command { id: :twist_left, label: "Twist it left", keys: "a" },
  Command { id: :twist_right, label: "Twist it right", keys: "d" },
  Command { id: :rehearse, label: "Rehearse", keys: "h" },
  Command { id: :roll, label: "Roll a take", keys: "r" },
  Command { id: :cut, label: "Cut", keys: "escape" },
  Command { id: :mute, label: "Sound on or off", keys: "m" },
]

var listener = shortcuts.Listener()

pub fn press(event: KeyEvent) {
  order = @listener.press(event, all) else return

  // A held key goes on twisting, but does anything else just once.
  if event.repeat and order is not (:twist_left | :twist_right) { return }
  match order {
    :rehearse => game.rehearse()
    :roll => game.roll()
    :cut => game.cut()
    :flip => hands.flip()
    :twist_left => hands.twist(-1)
    :twist_right => hands.twist(1)
    :mute => headphones.toggle_mute()
  }
}

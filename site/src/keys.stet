// The keyboard's shortcuts.
import widgets/shortcuts { Command, Listener }
import ./hand
import ./handling
import ./sheets
import ./vector { Vec }
import ./workshop

const nudge = 20.0

pub type Shortcut = turn(degrees: Int) | move(Vec) | put_back | undo

const with_a_doll: List<Command<Shortcut>> = [
  Command { id: :turn(-5), label: "Turn her left", keys: "left" },
  Command { id: :turn(5), label: "Turn her right", keys: "right" },
  Command { id: :turn(-1), label: "One degree left", keys: "down" },
  Command { id: :turn(1), label: "One degree right", keys: "up" },
  Command { id: :move(Vec { y: -nudge }), label: "Slide her up", keys: "w" },
  Command { id: :move(Vec { x: -nudge }), label: "Slide her left", keys: "a" },
  Command { id: :move(Vec { y: nudge }), label: "Slide her down", keys: "s" },
  Command { id: :move(Vec { x: nudge }), label: "Slide her right", keys: "d" },
  Command { id: :put_back, label: "Put her back", keys: "escape" },
]

const at_any_time: List<Command<Shortcut>> = [Command { id: :undo, label: "Undo", keys: "mod+z" }]

pub const all = with_a_doll + at_any_time

var listener = Listener()

pub fn press(event: KeyEvent) {
  shortcut = @listener.press(event, if hand.is_empty { at_any_time } else { all }) else return
  if not event.repeat { hand.begin_gesture() }
  match shortcut {
    :turn(degrees) => handling.turn_by(degrees)
    :move(offset) => handling.move_by(offset)
    :put_back => sheets.put_back()
    :undo => workshop.make(:undo)
  }
}

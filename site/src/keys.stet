// Every key of the game, and what it does.
import shading { vec2 }
import widgets/shortcuts { Command }
import ./controls
import ./draw/lens { Lens }
import ./help
import ./job { Tool }

pub type Action =
  | choose_tool(Tool?)
  | choose_lens(Lens)
  | zoom(F64)
  | pan(F64, F64)
  | point(F32, F32)
  | order
  | undo
  | pause
  | hurry
  | explain

var listener = shortcuts.Listener()

// The help lists these too.
pub live commands: List<Command<Action>> = [
  Command { id: :choose_tool(none), label: "Look", keys: "1" },
  Command { id: :choose_tool(Tool.scrape), label: "Scrape", keys: "2" },
  Command { id: :choose_tool(Tool.wash), label: "Wash", keys: "3" },
  Command { id: :choose_tool(Tool.paint), label: "Paint", keys: "4" },
  Command { id: :choose_tool(Tool.zinc), label: "Zinc", keys: "5" },
  Command { id: :choose_tool(Tool.plate), label: "Plate", keys: "6" },
  Command { id: :choose_tool(Tool.repair), label: "Repair", keys: "7" },
  Command { id: :choose_lens(:plain), label: "See by eye", keys: "e" },
  Command { id: :choose_lens(:salt), label: "See the salt", keys: "s" },
  Command { id: :choose_lens(:charge), label: "See the charge", keys: "c" },
  Command { id: :zoom(1.5), label: "Zoom in", keys: "plus" },
  Command { id: :zoom(1.0 / 1.5), label: "Zoom out", keys: "-" },
  Command { id: :pan(-0.1, 0.0), label: "Look west", keys: "left" },
  Command { id: :pan(0.1, 0.0), label: "Look east", keys: "right" },
  Command { id: :pan(0.0, -0.1), label: "Look up", keys: "up" },
  Command { id: :pan(0.0, 0.1), label: "Look down", keys: "down" },
  Command { id: :point(-1, 0), label: "Point west", keys: "shift+left" },
  Command { id: :point(1, 0), label: "Point east", keys: "shift+right" },
  Command { id: :point(0, -1), label: "Point up", keys: "shift+up" },
  Command { id: :point(0, 1), label: "Point down", keys: "shift+down" },
  Command { id: :order, label: "Order work there", keys: "o" },
  Command { id: :undo, label: "Undo a scrape", keys: "u" },
  Command { id: :pause, label: "Pause", keys: "p" },
  Command { id: :hurry, label: "Fast forward", keys: "f" },
  Command { id: :explain, label: "Help", keys: "?" },
]

pub fn press(event: KeyEvent) {
  match (@listener.press(event, @commands) else return) {
    :choose_tool(tool) => controls.choose_tool(tool)
    :choose_lens(chosen) => controls.choose_lens(chosen)
    :zoom(scale) => controls.zoom_by(scale)
    :pan(right, down) => controls.pan_by(right, down)
    :point(right, down) => controls.point_by(vec2(right, down))
    // A key that's held down would otherwise spend all the zinc, or fill the crew's list.
    :order => if not event.repeat { controls.order_here() }
    // Nor does it undo each new stroke as that begins.
    :undo => if not event.repeat { controls.undo() }
    :pause => toggle(:paused)
    :hurry => toggle(:fast)
    :explain => help.open()
  }
}

fn toggle(speed: controls.Speed) {
  controls.set_speed(if controls.speed == speed { :normal } else { speed })
}

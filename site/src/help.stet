// The keys, and the page that explains the game.
import icons { Icon }
import shading { vec2 }
import widgets/dialog
import widgets/shortcuts { Command }
import ./controls
import ./draw/lens { Lens }
import ./job { Tool }
import ./rules/patch { worn_percent }
import ./undo { offer_seconds }

type Action =
  | choose_tool(Tool?)
  | choose_lens(Lens)
  | zoom(F64)
  | pan(F64, F64)
  | point(F32, F32)
  | order
  | undo
  | pause
  | hurry
  | explain

var is_open = false
var listener = shortcuts.Listener()

live commands: List<Command<Action>> = [
  Command { id: :choose_tool(none), label: "Look", keys: "1" },
  Command { id: :choose_tool(Tool.scrape), label: "Scrape", keys: "2" },
  Command { id: :choose_tool(Tool.wash), label: "Wash", keys: "3" },
  Command { id: :choose_tool(Tool.paint), label: "Paint", keys: "4" },
  Command { id: :choose_tool(Tool.zinc), label: "Zinc", keys: "5" },
  Command { id: :choose_tool(Tool.plate), label: "Plate", keys: "6" },
  Command { id: :choose_tool(Tool.repair), label: "Repair", keys: "7" },
  Command { id: :choose_lens(:plain), label: "See by eye", keys: "e" },
  Command { id: :choose_lens(:salt), label: "See the salt", keys: "s" },
  Command { id: :choose_lens(:charge), label: "See the charge", keys: "c" },
  Command { id: :zoom(1.5), label: "Zoom in", keys: "plus" },
  Command { id: :zoom(1.0 / 1.5), label: "Zoom out", keys: "-" },
  Command { id: :pan(-0.1, 0.0), label: "Look west", keys: "left" },
  Command { id: :pan(0.1, 0.0), label: "Look east", keys: "right" },
  Command { id: :pan(0.0, -0.1), label: "Look up", keys: "up" },
  Command { id: :pan(0.0, 0.1), label: "Look down", keys: "down" },
  Command { id: :point(-1, 0), label: "Point west", keys: "shift+left" },
  Command { id: :point(1, 0), label: "Point east", keys: "shift+right" },
  Command { id: :point(0, -1), label: "Point up", keys: "shift+up" },
  Command { id: :point(0, 1), label: "Point down", keys: "shift+down" },
  Command { id: :order, label: "Order work there", keys: "o" },
  Command { id: :undo, label: "Undo a scrape", keys: "u" },
  Command { id: :pause, label: "Pause", keys: "p" },
  Command { id: :hurry, label: "Fast forward", keys: "f" },
  Command { id: :explain, label: "Help", keys: "?" },
]

pub fn press_key(event: KeyEvent) {
  match (@listener.press(event, @commands) else return) {
    :choose_tool(tool) => controls.choose_tool(tool)
    :choose_lens(chosen) => controls.choose_lens(chosen)
    :zoom(scale) => controls.zoom_by(scale)
    :pan(right, down) => controls.pan_by(right, down)
    :point(right, down) => controls.point_by(vec2(right, down))
    // A key that's held down would otherwise spend all the zinc, or fill the crew's list.
    :order => if not event.repeat { controls.order_here() }
    // Nor does it undo each new stroke as that begins.
    :undo => if not event.repeat { controls.undo() }
    :pause => toggle(:paused)
    :hurry => toggle(:fast)
    :explain => @is_open = true
  }
}

fn toggle(speed: controls.Speed) {
  controls.set_speed(if controls.speed == speed { :normal } else { speed })
}

pub view HelpButton() {
  <button class="small icon" aria-label="Help" on.click={@is_open = true}>
    <Icon name={icons.info}/>
  </button>
}

pub view Help() {
  if @is_open {
    <dialog.Dialog class="help" aria-label="How to look after a bridge" on.close={@is_open = false}>
      <h2 tabindex="-1" autofocus>"How to look after a bridge"</h2>
      <p>
        "Spray leaves salt on the girders, and water gathers in the joints. Salty damp creeps "
        "beneath the paint, wet steel trades charge so that one spot corrodes for another, and the "
        "swelling rust lifts the paint next door."
      </p>
      <p>
        "Drag along the steel to give your crew orders. "
        <strong>"Scrape, wash, let it dry, then paint."</strong>
        " Skip the wash, and the salt is still there under your new coat. Water is sealed in too, "
        "so let the steel dry before painting. Point at it, or tap it with Look, and wait until it "
        "reads " <q>"Dry"</q> ". In the Charge view, dry steel is dark gray."
      </p>
      <p>
        <strong>"Repair"</strong>
        " does it all in one order. A worker rigs a sheet against the weather, and then scrapes, "
        "plates, washes, dries and paints in your color. It's slower than the hand tools, and nobody "
        "sets out on one in a gale. Cover the whole sore, since rust creeps back from any that's "
        "left beside it."
      </p>
      <p>
        <strong>"Undo"</strong>
        ", or the key U, takes back your latest click or drag with Scrape, for {offer_seconds.to_fixed(0)} "
        "seconds. Its orders go, and the steel gets its old coat back, unless other work has changed "
        "it since, or its rust has been cast into plates."
      </p>
      <p>
        <strong>"Zinc"</strong>
        " corrodes in place of nearby steel, but only while metal and moisture both join the two. "
        "It can't reach across a dry stretch, or the rubber at each end of the middle span."
      </p>
      <p>
        "If too much steel wears thin, the trains slow and then stop. " <strong>"Plate"</strong>
        " it from the scrapings on the barge. A plate mends only a patch that has less than "
        "{worn_percent}% of its steel, and leaves that bare. Between your orders the foreman does "
        "what he can, which isn't quite enough."
      </p>
      <shortcuts.Sheet commands={@commands}/>
      <button class="primary" on.click={@is_open = false}>"Back to work"</button>
    </dialog.Dialog>
  }
}

// The page that explains the game.
import icons { Icon }
import widgets/dialog
import widgets/shortcuts
import ./keys
import ./rules/patch { worn_percent }
import ./undo { offer_seconds }

var is_open = false

pub fn open() { @is_open = true }

pub view HelpButton() {
  <button class="small icon" aria-label="Help" on.click={open()}>
    <Icon name={icons.info}/>
  </button>
}

pub view Help() {
  if @is_open {
    <dialog.Dialog class="help" aria-label="How to look after a bridge" on.close={@is_open = false}>
      <h2 tabindex="-1" autofocus>"How to look after a bridge"</h2>
      <p>
        "Spray leaves salt on the girders, and water gathers in the joints. Salty damp creeps "
        "beneath the paint, wet steel trades charge so that one spot corrodes for another, and the "
        "swelling rust lifts the paint next door."
      </p>
      <p>
        "Drag along the steel to give your crew orders. "
        <strong>"Scrape, wash, let it dry, then paint."</strong>
        " Skip the wash, and the salt is still there under your new coat. Water is sealed in too, "
        "so let the steel dry before painting. Point at it, or tap it with Look, and wait until it "
        "reads " <q>"Dry"</q> ". In the Charge view, dry steel is dark gray."
      </p>
      <p>
        <strong>"Repair"</strong>
        " does it all in one order. A worker rigs a sheet against the weather, and then scrapes, "
        "plates, washes, dries and paints in your color. It's slower than the hand tools, and nobody "
        "sets out on one in a gale. Cover the whole sore, since rust creeps back from any that's "
        "left beside it."
      </p>
      <p>
        <strong>"Undo"</strong>
        ", or the key U, takes back your latest click or drag with Scrape, for {offer_seconds.to_fixed(0)} "
        "seconds. Its orders go, and the steel gets its old coat back, unless other work has changed "
        "it since, or its rust has been cast into plates."
      </p>
      <p>
        <strong>"Zinc"</strong>
        " corrodes in place of nearby steel, but only while metal and moisture both join the two. "
        "It can't reach across a dry stretch, or the rubber at each end of the middle span."
      </p>
      <p>
        "If too much steel wears thin, the trains slow and then stop. " <strong>"Plate"</strong>
        " it from the scrapings on the barge. A plate mends only a patch that has less than "
        "{worn_percent}% of its steel, and leaves that bare. Between your orders the foreman does "
        "what he can, which isn't quite enough."
      </p>
      <shortcuts.Sheet commands={keys.commands}/>
      <button class="primary" on.click={@is_open = false}>"Back to work"</button>
    </dialog.Dialog>
  }
}

// The tools, along the bottom of the window.
import icons { Icon }
import extra/zoomable/buttons
import ./controls
import ./game
import ./job { Tool }
import ./rules/coat { Tin }
import ./rules/patch { worn_percent }

table advice(tool: Tool?) -> Text {
  none          => "Drag to look around, and scroll or pinch to zoom. Point at the steel to inspect it."
  some(:scrape) => "Drag along a girder to strip its paint and rust. That uncovers the salt, but leaves it there. Undo takes back a slip."
  some(:wash)   => "Hose the salt off. A hose can't reach under paint or rust, so scrape first. Then let the steel dry before painting."
  some(:paint)  => "Paint seals out the weather, and seals in salt. Scrape, wash, and let the steel dry before painting, or it will blister."
  some(:zinc)   => "Zinc corrodes first, but only for steel that's wet all the way to it. Try a joint."
  some(:plate)  => "Rivet a new plate over any patch that has less than {worn_percent}% of its steel. Plates are cast from your scrapings."
  some(:repair) => "Scrapes, plates, washes, dries and paints, all under a sheet. Rust creeps back from any that's left beside it."
}

pub view Toolbar() {
  <footer>
    if game.report.is_repair_held_up {
      <p class="held-up" role="status">"A repair is waiting for the gale to pass."</p>
    }
    <p class="advice" class.stale={controls.is_advice_stale}>{advice(controls.tool)}</p>
    <div class="panel tools">
      <div role="group" aria-label="Tools">
        <button
          class="tool"
          aria-pressed={controls.tool is none}
          on.click={controls.choose_tool(none)}
        >
          <Icon name={icons.hand}/>
          "Look"
        </button>
        for tool in Tool.all {
          <button
            class="tool"
            aria-label={tool.label}
            aria-pressed={controls.tool == tool}
            on.click={controls.choose_tool(tool)}
          >
            <ToolIcon tool={tool}/>
            {tool.label}
            if tool == :zinc { <span class="stock">{game.report.zinc}</span> }
          </button>
        }
      </div>
      <div class="tins" role="group" aria-label="Colors">
        for tin in Tin.all {
          <button
            class="tin"
            aria-label={tin.label}
            aria-pressed={controls.tin == tin}
            style.background-color={tin.swatch}
            on.click={controls.choose_tin(tin)}
          ></button>
        }
      </div>
      <div class="crew">
        <label>
          <input
            type="checkbox"
            role="switch"
            checked={controls.has_foreman}
            on.change={controls.set_foreman(checked)}
          />
          "Foreman"
        </label>
        <button class="small undo" disabled={not game.report.can_undo} on.click={controls.undo()}>
          "Undo"
        </button>
        <button
          class="small cancel"
          disabled={game.report.orders == 0}
          on.click={controls.cancel_orders()}
        >
          if game.report.orders == 0 {
            "No orders"
          } else {
            "Cancel {game.report.orders.with_noun("order", "orders")}"
          }
        </button>
      </div>
    </div>
    <div class="zoom">
      <buttons.Buttons
        can_zoom_in={controls.camera.can_zoom_in()}
        can_zoom_out={controls.camera.zoom > 1}
        on.zoom={controls.zoom_by(value)}
      />
    </div>
  </footer>
}

view ToolIcon(tool: Tool) {
  match tool {
    :scrape => <Icon name={icons.shovel}/>
    :wash => <Icon name={icons.droplets}/>
    :paint => <Icon name={icons.paint_roller}/>
    :zinc => <Icon name={icons.shield}/>
    :plate => <Icon name={icons.hammer}/>
    :repair => <Icon name={icons.wrench}/>
  }
}

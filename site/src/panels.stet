// The panels along the top of the window.
import icons { Icon }
import ./controls { Speed }
import ./draw/lens { Lens }
import ./game
import ./help { HelpButton }
import ./inspection { Inspection }
import ./rules/ledger { Ledger }
import ./weather { Spell }

pub view Panels() {
  <header>
    <section class="panel almanac">
      <h1>"Painting the Bridge Forever"</h1>
      <p class="forecast">
        <SpellIcon spell={game.report.spell}/>
        "Day {game.report.day}. {game.report.spell.label}, then {game.report.next_spell.label.lower_ascii()}."
      </p>
      <div class="switches"><Lenses/><Speeds/><HelpButton/></div>
      <Legend lens={controls.lens}/>
    </section>
    <section class="panel books" aria-label="The books">
      <Metal ledger={game.report.ledger}/>
      <dl class="condition">
        <dt>"Surface rusty"</dt><dd>"{game.report.rusty_percent}%"</dd>
        <dt>"Salt buried"</dt><dd>"{game.report.buried_salt_grams.with_commas()} g"</dd>
        <dt>"Trains across"</dt><dd>{game.report.crossings}</dd>
        <dt class="line">"The line"</dt>
        <dd class="line" class.warning={game.report.line != :open}>{game.report.line.label}</dd>
      </dl>
    </section>
    if game.report.inspection is some(found) { <Inspector found={found}/> }
  </header>
}

view SpellIcon(spell: Spell) {
  match spell {
    :fair => <Icon name={icons.cloud_sun}/>
    :breeze => <Icon name={icons.wind}/>
    :rain => <Icon name={icons.cloud_rain}/>
    :fog => <Icon name={icons.cloud_fog}/>
    :gale => <Icon name={icons.cloud_rain_wind}/>
  }
}

view Lenses() {
  <div class="segmented" role="group" aria-label="View">
    for lens in Lens.all {
      <button
        class="small"
        aria-pressed={controls.lens == lens}
        on.click={controls.choose_lens(lens)}
      >
        {lens.label}
      </button>
    }
  </div>
}

view Legend(lens: Lens) {
  if lens == :salt {
    <p class="legend">
      <span class="key outside">"Outside"</span>
      <span class="key buried">"Under paint or rust"</span>
    </p>
  } else if lens == :charge {
    <p class="legend">
      <span class="key wet">"Wet"</span>
      <span class="key rust">"Corroding"</span>
      <span class="key protected">"Saved by zinc"</span>
    </p>
  }
}

view Speeds() {
  <div class="segmented" role="group" aria-label="Speed">
    for speed in Speed.all {
      <button
        class="small"
        aria-label={speed.label}
        aria-pressed={controls.speed == speed}
        on.click={controls.set_speed(speed)}
      >
        match speed {
          :paused => <Icon name={icons.pause}/>
          :normal => <Icon name={icons.play}/>
          :fast => <Icon name={icons.fast_forward}/>
        }
      </button>
    }
  </div>
}

view Metal(ledger: Ledger) {
  <dl class="metal">
    <dt class="key steel">"Sound steel"</dt><dd>"{ledger.steel.with_commas()} t"</dd>
    <dt class="key rust">"Rust"</dt><dd>"{ledger.rust.with_commas()} t"</dd>
    <dt class="key scrapings">"Scrapings"</dt><dd>"{ledger.scrapings.with_commas()} t"</dd>
    <dt class="total">"Metal in all"</dt><dd class="total">"{ledger.total().with_commas()} t"</dd>
  </dl>
}

view Inspector(found: Inspection) {
  <section class="panel inspector" aria-label="Inspection">
    <p>{found.state}</p>
    <dl>
      <dt>"Paint"</dt><dd>{found.paint}</dd>
      <dt>"Steel"</dt><dd>{found.steel}</dd>
      <dt>"Salt"</dt><dd>{found.salt}</dd>
    </dl>
  </section>
}

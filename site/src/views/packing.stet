// The controls for laying out a lesson. Each crate's are right under it.
import ../game
import ../rules/crates { Contents, Crate, Place }
import ../rules/cues { props }
import ../rules/forecast { outlook, wag_at }
import ../rules/layout { Layout }
import ../rules/notebook { Notebook, Range }
import ./emblem { Emblem }
import ./figure { Figure }

pub view Packing(layout: Layout, notebook: Notebook) {
  <div class="under-crates">
    <div class="cupboard">
      <dl class="figures">
        <div><dt>"Mold left"</dt><dd>{layout.spoons_left().with_noun("spoon", "spoons")}</dd></div>
        <div><dt>"Props left"</dt><dd>{layout.props_left()}</dd></div>
      </dl>
      <p>"Forecasts suppose a treat for each find, and none for a false alarm."</p>
    </div>
    for index, crate in layout.row key index {
      place = Place(index)
      <CrateControls crate={crate} place={place} wag={wag_at(notebook, layout.row, place)}/>
    }
  </div>
}

view CrateControls(crate: Crate, place: Place, wag: Range) {
  <div class="crate-controls">
    <span class="crate-number">"Crate {place + 1}"</span>
    <select
      aria-label="Contents of crate {place + 1}"
      class.moldy={crate.contents.is_moldy}
      value={crate.contents}
      on.change={game.play(:pack(place, value))}
    >
      for contents in Contents.all {
        <option value={contents.name}>{with_cost(contents)}</option>
      }
    </select>
    <div class="props">
      for prop in props {
        <button
          class="plain"
          aria-label="{prop.label} on crate {place + 1}"
          aria-pressed={crate.props.has(prop)}
          data-tip={prop.label}
          on.click={game.play(:toggle(place, prop))}
        >
          <Emblem cue={prop}/>
        </button>
      }
    </div>
    <Forecast place={place} wag={wag}/>
  </div>
}

// A change to one crate can change later forecasts, so each says whose it is when it's read out.
view Forecast(place: Place, wag: Range) {
  <div class="forecast {outlook(wag).name}" aria-live="polite" aria-atomic="true">
    <span class="sr-only">"Forecast for crate {place + 1}: "</span>
    <div>"Wag "<Figure range={wag}/></div>
    <strong>{outlook(wag).label}</strong>
  </div>
}

fn with_cost(contents: Contents) -> Text {
  if contents.spoons == 0 { return contents.label }
  "{contents.label}, {contents.spoons.with_noun("spoon", "spoons")}"
}

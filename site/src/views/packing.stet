// The controls for laying out a lesson. Each crate's are right under it.
import ../game
import ../rules/crates { Contents, Crate, Place }
import ../rules/cues { props }
import ../rules/layout { Layout }
import ./emblem { Emblem }

pub view Packing(layout: Layout) {
  <div class="under-crates">
    <dl class="figures">
      <div><dt>"Mold left"</dt><dd>{layout.spoons_left().with_noun("spoon", "spoons")}</dd></div>
      <div><dt>"Props left"</dt><dd>{layout.props_left()}</dd></div>
    </dl>
    for place, crate in layout.row key place { <CrateControls crate={crate} place={Place(place)}/> }
  </div>
}

view CrateControls(crate: Crate, place: Place) {
  <div class="crate-controls">
    <span class="crate-number">"Crate {place + 1}"</span>
    <select
      aria-label="Contents of crate {place + 1}"
      class.moldy={crate.contents.is_moldy}
      value={crate.contents}
      on.change={game.play(:pack(place, value))}
    >
      for contents in Contents.all {
        <option value={contents.name}>{with_cost(contents)}</option>
      }
    </select>
    <div class="props">
      for prop in props {
        <button
          class="plain"
          aria-label="{prop.label} on crate {place + 1}"
          aria-pressed={crate.props.has(prop)}
          data-tip={prop.label}
          on.click={game.play(:toggle(place, prop))}
        >
          <Emblem cue={prop}/>
        </button>
      }
    </div>
  </div>
}

fn with_cost(contents: Contents) -> Text {
  if contents.spoons == 0 { return contents.label }
  "{contents.label}, {contents.spoons.with_noun("spoon", "spoons")}"
}

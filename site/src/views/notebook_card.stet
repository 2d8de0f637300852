// The notebook, which the page heads "What she trusts". It has a bar for her trust in each cue, and
// the grade that they'd add up to.
import ../rules/cues { Cue }
import ../rules/mind { wag_to_sit }
import ../rules/notebook { Notebook }
import ../rules/readiness { readiness_of }
import ../scene/emblems
import ./emblem { Emblem }
import ./figure { Figure }

pub view NotebookCard(notebook: Notebook, is_in_training: Bool) {
  <section class="note">
    <h2>"What she trusts"</h2>
    if is_in_training { <ReadinessLine notebook={notebook}/> }
    <p>
      "This is your notebook. It gives a figure for each trust that's pinned down, and a striped "
      "range for any that isn't. To measure a cue, put it alone on a crate."
    </p>
    <Bars notebook={notebook}/>
  </section>
}

view ReadinessLine(notebook: Notebook) {
  <div class="readiness" aria-live="polite" aria-atomic="true">
    <p>"If her shift were now: "<strong>{readiness_of(notebook).text()}</strong></p>
  </div>
}

// A bar is solid as far as the bottom of its range, and striped from there to the top.
pub view Bars(notebook: Notebook) {
  <ul class="bars">
    for cue in Cue.all {
      range = notebook.range(cue)
      <li>
        <Emblem cue={cue}/>
        <span>{cue.label}</span>
        <div
          class="track"
          style.background-position-x="{wag_to_sit}%"
          style.color={emblems.color(cue)}
        >
          <div class="bar" style.width="{range.low}%"></div>
          <div class="band" style.width="{range.high - range.low}%"></div>
        </div>
        <span class="range"><Figure range={range}/></span>
      </li>
    }
  </ul>
  <p>"From the line at {wag_to_sit}, she'll sit for that cue alone."</p>
}

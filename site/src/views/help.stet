import widgets/dialog
import ../rules/cues { Cue }
import ../rules/mind { least_trust, letdown_cost, most_trust, treat_credit, wag_to_sit }
import ./emblem { Emblem }

pub view Help(on.close) {
  <dialog.Dialog aria-label="How a beagle thinks" on.close={on.close()}>
    <h2>"How a beagle thinks"</h2>
    <p>
      "She's too short to see into a crate. She only has these cues, and five of them mean nothing."
    </p>
    <ul class="cues">
      for cue in Cue.all { <li><Emblem cue={cue}/>{cue.label}</li> }
    </ul>
    <ol>
      <li>
        <b>"Cues add up. "</b>
        "She trusts each by {least_trust} to {most_trust}. Her wag at a crate is the total for the "
        "cues that are there, and at {wag_to_sit} she sits."
      </li>
      <li><b>"A treat credits every cue on the crate, "</b>"by {treat_credit}."</li>
      <li><b>"A sit with no treat weakens them all, "</b>"by {letdown_cost}."</li>
      <li>
        <b>"If she walks on, she learns nothing. "</b>
        "To cure a shortcut, you have to fool her with it."
      </li>
    </ol>
    <p>
      "A speck of mold smells two thirds as strong as a rotten crate. Sealed mold has no smell at "
      "all, so try it if you think that she's peeking."
    </p>
    <h3>"Your notebook"</h3>
    <p>
      "“What she trusts” keeps the range that each trust lies in, from {least_trust}–{most_trust} at first. "
      "Each wag narrows the cues on that crate, and your answer moves them. "
      <b>"To measure a cue, put it alone on a crate. "</b>
      "Crate 6 always has the last place, so leave it bare to measure that."
    </p>
    <p>
      "The guard raises the top of every prop. An inspection caps every shortcut at the one that "
      "was tested, and a right guess earns the clipboard, with all six figures."
    </p>
    <p>
      "The forecast under each crate adds up these ranges, and follows what she would learn along the row."
    </p>
    <p>
      "“If her shift were now” grades her, as she is now, on the shift's 18 crates, where cues often come "
      "together. It knows only what your notebook does, so it may give a range of grades until you've "
      "measured more."
    </p>
    <button class="primary" on.click={on.close()}>"Got it"</button>
  </dialog.Dialog>
}

// A bar for her trust in each cue.
import ../rules/cues { Cue }
import ../rules/diary { Entry }
import ../rules/mind { Mind, wag_to_sit }
import ../scene/emblems
import ./emblem { Emblem }

// During the course, the trainer only gets to see inside her head when the inspector has been.
pub view LatestReading(entries: [Entry]) {
  <section class="note">
    <h2>"What she trusts"</h2>
    if entries.last_where(entry => entry.occasion is :inspection(_, _)) is some(latest) {
      <p>
        "The inspector measured this on day {latest.day}. What she has learned since is for you to work out."
      </p>
      <Bars mind={latest.mind}/>
    } else {
      <p>"Nobody knows yet. Only an inspector can measure it, but her wag will give you hints."</p>
      <Bars mind={none}/>
    }
  </section>
}

pub view Bars(mind: Mind?) {
  <ul class="bars">
    for cue in Cue.all {
      trust = mind?.trust(cue)
      <li>
        <Emblem cue={cue}/>
        <span>{cue.label}</span>
        <div class="track" style.background-position-x="{wag_to_sit}%">
          <div
            class="bar"
            style.width="{trust else 0}%"
            style.background-color={emblems.color(cue)}
          ></div>
        </div>
        <b>
          if trust is some(known) { "{known}" } else { "?" }
        </b>
      </li>
    }
  </ul>
  <p>"From the line at {wag_to_sit}, she'll sit for that cue alone."</p>
}

import ../rules/cues { Cue }
import ../scene/emblems

// A cue's picture, for use beside its name.
pub view Emblem(cue: Cue) {
  <svg class="emblem" viewBox="0 0 32 32" aria-hidden="true">
    for index, layer in emblems.layers(cue) key index { <path d={layer.path} fill={layer.color}/> }
  </svg>
}

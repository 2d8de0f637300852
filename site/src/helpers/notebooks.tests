// Short ways to make a notebook, and to write one down.
import ../rules/course { Course }
import ../rules/cues { Cue }
import ../rules/evidence { notebook_of }
import ../rules/mind { Mind, Trust }
import ../rules/notebook { Notebook }

pub fn between(bottoms: [Trust; 6], tops: [Trust; 6]) -> Notebook {
  Notebook.pinned_to(Mind { levels: bottoms })
    .stretched_over(Notebook.pinned_to(Mind { levels: tops }))
}

// The ranges of mold, blue tape, sandwich, puddle, red sticker and last place.
pub fn ranges(notebook: Notebook) -> Text {
  Cue.all.map(cue => notebook.range(cue).text()).join(" ")
}

pub fn ranges_in(course: Course) -> Text { ranges(notebook_of(course)) }

// Says what's happening, and offers what can be done about it.
import icons { Icon }
import ../adoption
import ../focus
import ../game
import ../rules/course { Course, Move }
import ../rules/cues { shortcuts }
import ../rules/diary { Occasion }
import ../rules/puppy { lesson_count }
import ../rules/shift { pallet_count }
import ../saving/slot
import ../words/narration { Line }
import ./emblem { Emblem }

pub view Prompt(course: Course, line: Line) {
  // The next button takes the focus, so a key that's held down would press that one too.
  <div
    id="prompt"
    class="prompt"
    on.keydown={if event.repeat and event.key == "Enter" { event.prevent_default() }}
  >
    <div role="status">
      <Heading key={(course.puppy.seed, course.day)} takes_focus={course.phase == :planning}>
        {line.title}
      </Heading>
      <p>{line.detail}</p>
    </div>
    <div class="choices"><Choices course={course}/></div>
  </div>
}

// A morning's buttons can't be undone, so each morning it's the heading that takes the focus.
view Heading(takes_focus: Bool, children: view()) {
  // A screen reader may skip an alert that's there as the page opens, but it reads what has the
  // focus.
  <h2
    tabindex="-1"
    autofocus={takes_focus}
    aria-describedby={if slot.has_unreadable_save { "unreadable-notice" } else { none }}
  >
    children()
  </h2>
}

view Choices(course: Course) {
  match course.phase {
    :planning => {
      <Choice move={:clear}>"Clear the row"</Choice>
      <button class="primary" on.click={game.play(:send_in)}>
        <Icon name={icons.paw_print}/>"Send her in"
      </button>
    }
    :searching(_) => if course.is_begging() {
      is_find = course.search.visits.last()?.is_moldy == true

      // A tab can catch up from one sit to another, and the keys then make these appear afresh.
      <Choice key={is_find} move={:answer(:nothing)} is_main={not is_find}>"No treat"</Choice>
      <Choice key={is_find} move={:answer(:treat)} is_main={is_find}>
        <Icon name={icons.bone}/>"Give a treat"
      </Choice>
    }
    :knock => for cue in shortcuts {
      <Choice move={:guess(cue)}><Emblem cue={cue}/>{cue.label}</Choice>
    }
    :reviewing(occasion) => <Choice move={:go_on} is_main={true}>
      {next_step(occasion, course.day)}
    </Choice>
    :graduated => <button class="primary" autofocus on.click={adoption.start_over()}>
      "Train another puppy"
    </button>
  }
}

fn next_step(occasion: Occasion, day: Int) -> Str {
  match occasion {
    :lesson if day < lesson_count => "Call it a day"
    :lesson => "Start her first shift"
    :inspection(_, _) => "Show him out"
    :shift(pallet) if pallet + 1 < pallet_count => "Next pallet"
    :shift(_) => "See what she learned"
  }
}

view Choice(move: Move, children: view(), is_main: Bool = false) {
  // The buttons that follow a sit or a row appear in her time, perhaps just as Enter is pressed on
  // another control. This isn't live, or the button would take the focus when the player moved on.
  var leaves_focus = focus.is_keyboard_outside(".prompt")

  <button
    class.primary={is_main}
    autofocus={is_main and not @leaves_focus}
    on.click={game.play(move)}
  >
    children()
  </button>
}

// The title, the calendar and the settings.
import icons { Icon }
import widgets/dialog
import ../adoption
import ../rules/course { Course }
import ../rules/puppy { lesson_count }
import ../settings
import ./help { Help }

pub view Masthead(course: Course) {
  var shows_help = false

  <header>
    <h1>"What the Beagle Learned"</h1>
    <Calendar course={course}/>
    <div class="tools">
      <button class="ghost" aria-label="How she thinks" on.click={@shows_help = true}>
        <Icon name={icons.brain}/><span class="wide-only">"How she thinks"</span>
      </button>
      <button
        class="ghost icon"
        aria-label="Hurry her up"
        data-tip="Hurry her up"
        aria-pressed={settings.is_hurried}
        on.click={settings.toggle_hurry()}
      >
        <Icon name={icons.fast_forward}/>
      </button>
      <button
        class="ghost icon"
        aria-label="Mute"
        data-tip="Mute"
        aria-pressed={not settings.has_sound}
        on.click={settings.toggle_sound()}
      >
        <Icon name={if settings.has_sound { icons.volume_2 } else { icons.volume_x }}/>
      </button>
      <button
        class="ghost icon"
        aria-label="New puppy"
        data-tip="New puppy"
        on.click={adoption.start_over()}
      >
        <Icon name={icons.rotate_ccw}/>
      </button>
    </div>
  </header>
  if @shows_help { <Help on.close={@shows_help = false}/> }
  <dialog.ConfirmDialog/>
}

view Calendar(course: Course) {
  live is_working = course.phase == :graduated or course.occasion() is some(:shift(_))
  live today = if @is_working { lesson_count + 1 } else { course.day }

  <ol class="calendar" aria-label="Calendar">
    for day in 1..=lesson_count + 1 {
      <li class.past={day < @today} aria-current={day == @today}>
        if day > lesson_count { "Shift" } else { "{day}" }
      </li>
    }
  </ol>
}

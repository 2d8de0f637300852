// Tabs share one game. What a trainer does is meant for the game that they can see, so if another
// tab has saved a newer one, this tab only catches up. Each of these then returns false.
import widgets/toasts
import ../rules/course { Course, Move }
import ../rules/puppy { Puppy }
import ./slot

pub fn play(move: Move, shown: Course) -> Bool {
  is_played = slot.change(it => {
    if it != shown { return false }
    it.play(move)
    true
  })

  // Every tab has her sniff by itself, so it's no news that another got there first.
  if not is_played and move != :sniff { report_other_tab() }
  is_played
}

pub fn replace_puppy(parting: Puppy, new_course: Course) -> Bool {
  slot.change(it => if it.puppy == parting { it = copy new_course })
  is_replaced = slot.course == new_course
  if not is_replaced { report_other_tab() }
  is_replaced
}

fn report_other_tab() {
  toasts.show("The game had moved on in another tab. This is where it stands now.")
}

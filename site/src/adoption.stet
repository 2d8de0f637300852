// Starting over with a new puppy.
import widgets/dialog
import ./animation
import ./attention
import ./game
import ./rules/puppy { Puppy }
import ./saving/slot { random_course }
import ./saving/tabs

pub action start_over() {
  skip if running

  parting = game.current.puppy
  is_sure = await dialog.confirm(
    "Start over with a new puppy?",
    detail: "{parting.name} will go to a good home, and her logbook will be erased.",
    accept: "Start over",
    is_destructive: true,
  )
  if is_sure { adopt_puppy(parting) }
}

fn adopt_puppy(parting: Puppy) {
  var course = random_course()

  // A puppy with the same name or habit would feel like the old one.
  while course.puppy.name == parting.name or course.puppy.habit == parting.habit {
    course = random_course()
  }

  if not tabs.replace_puppy(parting, course) { return }
  animation.put_her_in_her_basket()
  attention.return_to_her()
}

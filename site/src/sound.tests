import test_tabs { wait }
import ./helpers/players { click_when_shown, resume, wait_for }
import ./helpers/trainers { after, after_first_lesson, neglected_after }
import ./rules/course { Move }

test "she barks when she sits, and a move that does nothing is silent" {
  var course = Course(0), heard = List<Text>()
  moves: List<Move> = [
    :send_in, :sniff, :sniff, :sniff, :answer(:treat), :answer(:treat), :sniff, :sniff, :sniff,
    :answer(:nothing), :sniff, :go_on, :go_on,
  ]
  for move in moves {
    before = course
    course.play(move)
    heard.push(for_change(before, course)?.name else "-")
  }

  expect heard.join(" ") == "- - bark - treat - - - bark whine - knock -"
}

data SilentSpeaker {}

SilentSpeaker is Speaker {
  fn play(self, _sound: Sound) {}
}

test "her bark and her treat are heard, unless they're muted"
    with test_tabs, Speaker = SilentSpeaker {} {
  set_time_limit(120s)
  tab = resume(Course(0))
  is_muted = each(false, true)
  if is_muted { tab.click("Mute") }
  tab.click("Send her in")
  click_when_shown(tab, "Give a treat")
  heard = Speaker.play.calls.map(call => call.args.sound.name).join(" ")
  expect heard == if is_muted { "" } else { "bark treat" }
}

test "a page that opens during a search is silent until it's first used"
    with test_tabs, Speaker = SilentSpeaker {} {
  set_time_limit(120s)
  tab = resume(after(after_first_lesson(0), [:go_on, :guess(:tape)]))
  wait_for(tab, "Caught! She has been following blue tape.")
  expect Speaker.play.calls.size == 0

  tab.click("Show him out")
  wait(1s)
  tab.click("Send her in")
  wait_for(tab, "Give a treat")
  expect Speaker.play.calls.size == 1
}

test "the fanfare plays once as she's graded, and not again after a reload"
    with test_tabs, Speaker = SilentSpeaker {} {
  set_time_limit(120s)
  tab = resume(neglected_after(0, 7))
  tab.click("See what she learned")
  wait(3s)
  expect Speaker.play.calls.map(call => call.args.sound.name).join(" ") == "fanfare"

  tab.reload()
  tab.click("How she thinks")
  wait(3s)
  expect Speaker.play.calls.size == 1
}

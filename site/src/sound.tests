import ./rules/course { Move }

test "she barks when she sits, and a move that does nothing is silent" {
  var course = Course(0), heard = List<Text>()
  moves: List<Move> = [
    :send_in, :sniff, :sniff, :sniff, :answer(:treat), :answer(:treat), :sniff, :sniff, :sniff,
    :answer(:nothing), :sniff, :go_on, :go_on,
  ]
  for move in moves {
    before = course
    course.play(move)
    heard.push(for_change(before, course)?.name else "-")
  }

  expect heard.join(" ") == "- - bark - treat - - - bark whine - knock -"
}

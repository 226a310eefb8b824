import ./messages { Clearance }

// Opens a dialogue for each pair of a time and a message number.
fn opened(sends: [(Seconds, MessageNumber)]) -> Dialogues {
  require Set.of(sends.map(((_, number)) => number)).size == sends.size

  var dialogues = Dialogues.new()
  for (at, number) in sends {
    clearance = Clearance { number, text: "CLIMB" }
    dialogues.add(Dialogue.sent(clearance, at, Windows { normal: 60, standby: 180 }))
  }

  dialogues
}

// Returns the deadline and the number of each dialogue that times out by `now`.
fn Dialogues.expire_all(edit self, now: Int) -> List<(Int, MessageNumber)> {
  var expired = List<(Int, MessageNumber)>()
  while @expire_next(now) is some(timer) { expired.push((timer.deadline, timer.number)) }
  expired
}

test "dialogues time out in the order of their deadlines, and then of their numbers" {
  var dialogues = opened([(0, 9), (5, 7), (5, 3), (6, 1)])
  expect dialogues.expire_all(59).is_empty()
  expect dialogues.expire_all(65) == [(60, 9), (65, 3), (65, 7)]
  expect dialogues.expire_all(1000) == [(66, 1)]
}

test "after a STANDBY, only the longer deadline counts" {
  var dialogues = opened([(0, 1), (10, 2)])
  expect dialogues.answer(30, Reply { number: 1, response: :standby }) == :extended(180)
  expect dialogues.expire_all(1000) == [(70, 2), (180, 1)]
}

test "a reply closes only the dialogue that it names" {
  var dialogues = opened([(0, 1), (0, 2)])
  _ = dialogues.answer(30, Reply { number: 2, response: each(:wilco, :unable) })
  expect dialogues.expire_all(1000) == [(60, 1)]
  expect dialogues.is_used(1) and dialogues.is_used(2)
}

test "each dialogue that shares an item is replaced once, lowest number first" {
  var dialogues = Dialogues.new()
  windows = Windows { normal: 60, standby: 180 }
  both = Clearance { number: 9, text: "", changes: Changes { level: 350, course: :heading(90) } }
  dialogues.add(Dialogue.sent(both, 0, windows))
  dialogues.add(
    Dialogue.sent(Clearance { number: 3, text: "", changes: Changes { speed: 250 } }, 0, windows)
  )
  dialogues.add(Dialogue.sent(Clearance { number: 5, text: "" }, 0, windows))
  expect dialogues.replace(59, Changes { level: 200, course: :direct("DVR"), speed: 250 }) == [3, 9]
  expect dialogues.expire_all(1000) == [(60, 5)]
}

test "a reply to an unknown number has no effect" {
  var dialogues = opened([(0, 1)])
  expect dialogues.answer(30, Reply { number: 2, response: :wilco }) == :unknown_number
  expect not dialogues.is_used(2)
}

test "a resent dialogue times out once, at its last deadline, and the others keep theirs" {
  var dialogues = opened([(0, 1), (10, 2)])
  for at in [0, 30, 30] { expect dialogues.resend(u32(at), 1) == :extended(at + 60) }
  expect dialogues.resend(30, 3) == :unknown_number
  expect dialogues.expire_all(1000) == [(70, 2), (90, 1)]
}

// Compares whole sessions with a slow model that's written from SPEC.md and NOTES.md. The model
// keeps no table or timers: it finds each clearance's fate by reading the script.
import ./aircraft { Aircraft, SimulatedAircraft }
import ./encoder { Encoder }
import ./encoder_helpers { KeepsProcess }
import ./events { Event, Recording, Transcript }
import ./flight { Flight }
import ./messages { Reply, Response }
import ./rehearsal
import ./scenario

// With few numbers and short windows, messages often collide, and often fall on a deadline.
const window = 3
const standby_window = 6

type Number = u32 where it <= 2
type Pause = Int where 0 <= it <= 2
type Kind = clearance(Parts) | disregard | resend | reply(Response)
type Trouble = fine | fails_once | fails_twice

// The items that a clearance sets. It sets each to a value that tells which move it was.
data Parts { level: Bool = false, course: Bool = false, speed: Bool = false }

data Move { pause: Pause, number: Number, kind: Kind, trouble: Trouble }

fn time_of(moves: [Move], index: Int) -> Int { moves[..index + 1].sum(move => Int(move.pause)) }

fn first_send(moves: [Move], number: u32) -> Int? {
  moves.find_where(move => move.number == number and move.kind is :clearance(_))
}

// What a move's clearance sets, which is nothing unless it's sent.
fn parts_sent(moves: [Move], index: Int) -> Parts {
  move = moves[index]
  is_sent = first_send(moves, move.number) == index and move.trouble is not :fails_twice
  if is_sent and move.kind is :clearance(parts) { parts } else { Parts {} }
}

fn share_an_item(a: Parts, b: Parts) -> Bool {
  (a.level and b.level) or (a.course and b.course) or (a.speed and b.speed)
}

fn value_of(index: Int) -> Int { 1 + index % 359 }

fn clearance_text(index: Int, parts: Parts) -> Text {
  var text = "move {index}"
  digits = value_of(index).zero_pad(3)
  if parts.level { text.add(", maintain FL{digits}") }
  if parts.course { text.add(", fly heading {digits}") }
  if parts.speed { text.add(", maintain {digits} kt") }
  text
}

// Returns when and how the dialogue with this number ends, or none if it's never opened.
fn fate(moves: [Move], number: u32, has_aircraft: Bool) -> (Int, Text)? {
  send = try first_send(moves, number)
  if moves[send].trouble is :fails_twice { return none }

  sent_at = time_of(moves, send)
  parts = parts_sent(moves, send)
  var deadline = sent_at + window
  for index in send + 1..moves.size {
    move = moves[index]
    at = time_of(moves, index)
    if at >= deadline { continue }
    if has_aircraft and share_an_item(parts, parts_sent(moves, index)) {
      return (at, "replaced by {move.number}")
    }

    if move.number != number { continue }
    if move.trouble is :fails_twice and move.kind is not :reply(:unable) | :disregard { continue }
    match move.kind {
      :reply(:wilco) => return (at, "carried out {clearance_text(send, parts)}")
      :reply(:unable) => return (at, "refused")
      :reply(:standby) => deadline = max(deadline, sent_at + standby_window)
      :resend => deadline = max(deadline, at + window)
      :disregard => return (at, "withdrawn")
      :clearance(_) => {}
    }
  }

  (deadline, "timed out")
}

// Whether the dialogue that a move names is still open when the move is made.
fn finds_open(moves: [Move], index: Int, has_aircraft: Bool) -> Bool {
  fate(moves[..index], moves[index].number, has_aircraft) is some((at, _))
    and at > time_of(moves, index)
}

// Whether a move goes through the encoder.
fn is_packed(moves: [Move], index: Int, has_aircraft: Bool) -> Bool {
  match moves[index].kind {
    :clearance(_) => first_send(moves, moves[index].number) == index
    :resend => finds_open(moves, index, has_aircraft)
    :disregard | :reply(_) => true
  }
}

// Each item comes from the last-sent clearance that set it and was carried out, or from the start.
fn final_flight(moves: [Move]) -> Flight {
  var level = 0, heading = 360, speed = 0
  for index, move in moves {
    if not (fate(moves, move.number, true) is some((_, how)) and how.starts_with("carried")) {
      continue
    }

    parts = parts_sent(moves, index)
    if parts.level { level = value_of(index) }
    if parts.course { heading = value_of(index) }
    if parts.speed { speed = value_of(index) }
  }

  Flight { level, course: :heading(heading), speed }
}

fn script_of(moves: [Move], has_aircraft: Bool) -> Text {
  var script = "windows 0:0{window} 0:0{standby_window}\n"
  if has_aircraft { script.add("aircraft FL000 360 000\n") }
  for index, move in moves {
    at = time_of(moves, index)
    message = match move.kind {
      :clearance(parts) => "controller {move.number} {clearance_text(index, parts)}"
      :disregard => "controller {move.number} disregard"
      :resend => "controller {move.number} resend"
      :reply(response) => "pilot {move.number} {response.name}"
    }

    script.add("{at / 60}:{(at % 60).zero_pad(2)} {message}\n")
  }

  script
}

// Sets the encoder's answers, so that it fails on each message as often as its move says.
fn arrange_trouble(moves: [Move], has_aircraft: Bool) {
  for index, move in moves {
    failures = Int(move.trouble)
    if move.kind is :reply(response) {
      for _ in 0..failures { Encoder.pack.answer_next(:timed_out) }
      if move.trouble is :fails_twice { continue }
      Encoder.pack.answer_next(:ok([]))
      Encoder.unpack_reply.answer_next(:ok(Reply { number: move.number, response }))
    } else if is_packed(moves, index, has_aircraft) {
      for _ in 0..failures { Encoder.pack.answer_next(:malformed) }
      if move.trouble is not :fails_twice { Encoder.pack.answer_next(:ok([])) }
    }
  }
}

// Returns every entry that ends the dialogue with this number.
fn Recording.endings(self, number: u32) -> List<(Int, Text)> {
  var endings = List<(Int, Text)>()
  for (at, event) in @entries {
    match event {
      :carried_out(done) if done.number == number => endings.push((at, "carried out {done.text}"))
      :said(message, fate) if message.number() == number => match fate {
        :handled(:refused) | :lost(_, some(:refused)) => endings.push((at, "refused"))
        :handled(:withdrawn) | :lost(_, some(:withdrawn)) => endings.push((at, "withdrawn"))
        else => {}
      }
      :replaced(older, newer) if older == number => endings.push((at, "replaced by {newer}"))
      :timed_out(expired) if expired == number => endings.push((at, "timed out"))
      else => {}
    }
  }

  endings
}

with Transcript = Recording {}, Encoder = KeepsProcess {}

fn check_against_model(moves: [Move], has_aircraft: Bool) {
  arrange_trouble(moves, has_aircraft)
  script = scenario.parse(script_of(moves, has_aircraft))
  var plane = SimulatedAircraft.new(script.start)
  with Aircraft = edit plane { _ = rehearsal.play(script) }

  for number in u32(0)..=2 {
    expected: List<(Int, Text)> = if fate(moves, number, has_aircraft) is some(ending) {
      [ending]
    } else {
      []
    }

    expect Transcript.endings(number) == expected
    expect plane.has_carried_out(number) == expected.any(((_, how)) => how.starts_with("carried"))
  }

  packed = List
    .filled_by(moves.size, index => index)
    .filter(index => is_packed(moves, index, has_aircraft))
  expect Transcript.entries.count(((_, event)) => event is :on_air(_, _))
    == packed.count(index => moves[index].trouble is not :fails_twice)

  expect plane.flight == if has_aircraft { final_flight(moves) } else { none }
  expect Transcript.entries.map(((at, _)) => at).is_sorted()
  expect Aircraft.carry_out.calls.size
    == Transcript.entries.count(((_, event)) => event is :carried_out(_))
  expect before Aircraft.carry_out(clearance) {
    Transcript.record(
      event: :said(
        :reply(Reply { number: clearance.number, response: :wilco }),
        :handled(:accepted),
      )
    ) called
  }
}

test "any session ends as the model says, whatever the encoder loses" (moves: List<Move>) {
  check_against_model(moves, has_aircraft: each(false, true))
}

test "every three replies to a clearance end as the model says" {
  var moves: List<Move> = [Move { pause: 1, number: 1, kind: :clearance(Parts {}), trouble: :fine }]
  for _ in 0..3 {
    kind = Kind.reply(each(Response.all))
    moves.push(Move { pause: each(1, 2), number: 1, kind, trouble: :fine })
  }

  check_against_model(moves, has_aircraft: false)
}

test "every four RESENDs and STANDBYs before a WILCO end as the model says" {
  var moves: List<Move> = [Move { pause: 1, number: 1, kind: :clearance(Parts {}), trouble: :fine }]
  for _ in 0..4 {
    kind = each(Kind.resend, Kind.reply(:standby))
    moves.push(Move { pause: each(1, 2), number: 1, kind, trouble: :fine })
  }

  moves.push(Move { pause: 2, number: 1, kind: :reply(:wilco), trouble: :fine })
  check_against_model(moves, has_aircraft: false)
}

test "every pair of clearances ends as the model says, if the newer is accepted first" {
  older = Parts { level: true, speed: each(false, true) }
  newer = Parts { level: each(false, true), course: true, speed: each(false, true) }
  moves = [
    Move { pause: 0, number: 2, kind: :clearance(older), trouble: :fine },
    Move { pause: 2, number: 2, kind: :reply(:standby), trouble: each(:fine, :fails_twice) },
    Move {
      pause: each(0, 1),
      number: 1,
      kind: :clearance(newer),
      trouble: each(:fine, :fails_twice),
    },
    Move { pause: 0, number: 1, kind: :reply(:wilco), trouble: :fine },
    Move { pause: 0, number: 2, kind: :reply(:wilco), trouble: :fine },
  ]
  check_against_model(moves, has_aircraft: true)
}

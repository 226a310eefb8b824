// Compares whole sessions with a slow model that's written from SPEC.md and NOTES.md. The model
// keeps no table or timers: it finds each clearance's fate by reading the script.
import ./aircraft { Aircraft, SimulatedAircraft }
import ./encoder { Encoder }
import ./events { Event, Transcript }
import ./messages { Reply, Response }
import ./radio { Radio }
import ./rehearsal
import ./scenario

// With few numbers and short windows, messages often collide, and often fall on a deadline.
const window = 3
const standby_window = 6

type Number = u32 where it <= 2
type Pause = Int where 0 <= it <= 2
type Kind = clearance | disregard | reply(Response)
type Trouble = fine | fails_once | fails_twice

data Move { pause: Pause, number: Number, kind: Kind, trouble: Trouble }

fn time_of(moves: [Move], index: Int) -> Int { moves[..index + 1].sum(move => Int(move.pause)) }

fn first_send(moves: [Move], number: u32) -> Int? {
  moves.find_where(move => move.number == number and move.kind is :clearance)
}

// Returns when and how the dialogue with this number ends, or none if it's never opened.
fn fate(moves: [Move], number: u32) -> (Int, Text)? {
  send = try first_send(moves, number)
  if moves[send].trouble is :fails_twice { return none }

  sent_at = time_of(moves, send)
  var deadline = sent_at + window
  for index in send + 1..moves.size {
    move = moves[index]
    at = time_of(moves, index)
    if move.number != number or at >= deadline { continue }
    if move.trouble is :fails_twice and move.kind is not :reply(:unable) | :disregard { continue }
    match move.kind {
      :reply(:wilco) => return (at, "carried out move {send}")
      :reply(:unable) => return (at, "refused")
      :reply(:standby) => deadline = sent_at + standby_window
      :disregard => return (at, "withdrawn")
      :clearance => {}
    }
  }

  (deadline, "timed out")
}

fn script_of(moves: [Move]) -> Text {
  var script = "windows 0:0{window} 0:0{standby_window}\n"
  for index, move in moves {
    at = time_of(moves, index)
    message = match move.kind {
      :clearance => "controller {move.number} move {index}"
      :disregard => "controller {move.number} disregard"
      :reply(response) => "pilot {move.number} {response.name}"
    }

    script.add("{at / 60}:{(at % 60).zero_pad(2)} {message}\n")
  }

  script
}

// Sets the encoder's answers, so that it fails on each message as often as its move says.
fn arrange_trouble(moves: [Move]) {
  for index, move in moves {
    failures = Int(move.trouble)
    if move.kind is :reply(response) {
      for _ in 0..failures { Encoder.pack_reply.answer_next(:timed_out) }
      if move.trouble is :fails_twice { continue }
      Encoder.pack_reply.answer_next(:ok([]))
      Encoder.unpack_reply.answer_next(:ok(Reply { number: move.number, response }))
    } else if move.kind is :disregard or first_send(moves, move.number) == index {
      for _ in 0..failures { Encoder.pack_clearance.answer_next(:malformed) }
      if move.trouble is not :fails_twice { Encoder.pack_clearance.answer_next(:ok([])) }
    }
  }
}

type Recording { entries: List<(Int, Event)> = [] }

Recording is Transcript {
  fn record(edit self, at: Int, event: Event) { @entries.push((at, event)) }
}

// Returns every entry that ends the dialogue with this number.
fn Recording.endings(self, number: u32) -> List<(Int, Text)> {
  var endings = List<(Int, Text)>()
  for (at, event) in @entries {
    match event {
      :carried_out(done) if done.number == number => endings.push((at, "carried out {done.text}"))
      :replied(reply, :refused) | :reply_lost(reply, _, true) if reply.number == number =>
        endings.push((at, "refused"))
      :disregarded(named, some(:withdrawn)) | :disregard_lost(named, _, true) if named == number =>
        endings.push((at, "withdrawn"))
      :timed_out(expired) if expired == number => endings.push((at, "timed out"))
      else => {}
    }
  }

  endings
}

with Transcript = Recording {}, Aircraft = SimulatedAircraft.new()

fn check_against_model(moves: [Move]) {
  arrange_trouble(moves)
  _ = rehearsal.play(scenario.parse(script_of(moves)), Radio.open())

  for number in u32(0)..=2 {
    expected: List<(Int, Text)> = if fate(moves, number) is some(ending) { [ending] } else { [] }
    expect Transcript.endings(number) == expected
    expect Aircraft.has_carried_out(number)
      == expected.any(((_, how)) => how.starts_with("carried"))
  }

  expect Transcript.entries.map(((at, _)) => at).is_sorted()
  expect before Aircraft.carry_out(clearance) {
    Transcript.record(
      event: :replied(Reply { number: clearance.number, response: :wilco }, :accepted)
    ) called
  }
}

test "any session ends as the model says, whatever the encoder loses" (moves: List<Move>) {
  check_against_model(moves)
}

test "every three replies to a clearance end as the model says" {
  var moves: List<Move> = [Move { pause: 1, number: 1, kind: :clearance, trouble: :fine }]
  for _ in 0..3 {
    kind = Kind.reply(each(Response.all))
    moves.push(Move { pause: each(1, 2), number: 1, kind, trouble: :fine })
  }

  check_against_model(moves)
}

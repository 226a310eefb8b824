import glue
import ./aircraft { SimulatedAircraft }
import ./encoder { Encoder }
import ./encoder_helpers { KeepsProcess }
import ./events { Event, Recording }
import ./messages { MessageNumber }

with Transcript = Recording {}, Aircraft = SimulatedAircraft.new(), Encoder = KeepsProcess {}

fn rehearse(lines: [Str]) -> Dialogues { play(scenario.parse(lines.join("\n"))) }

fn carried_out() -> List<Clearance> { Aircraft.carry_out.calls.map(call => call.args.clearance) }

fn climb(number: MessageNumber) -> Clearance { Clearance { number, text: "CLIMB" } }

// The transcript, without its frames.
fn Recording.story(self) -> List<(Int, Event)> {
  @entries.filter(((_, event)) => event is not :on_air(_, _))
}

const failure = glue.LibraryError { message: "oops" }

test "a WILCO is logged before its clearance is carried out" {
  _ = rehearse([
    "0:00 controller 1 CLIMB",
    "0:00 controller 2 CLIMB",
    "0:00 controller 3 CLIMB",
    "0:10 pilot 1 STANDBY",
    "0:20 pilot 2 WILCO",
    "0:30 pilot 2 WILCO",
    "0:40 pilot 3 UNABLE",
    "0:50 pilot 3 WILCO",
    "2:59 pilot 1 WILCO",
  ])
  expect carried_out() == [climb(2), climb(1)]
  expect before Aircraft.carry_out(clearance) {
    Transcript.record(
      event: :said(
        :reply(Reply { number: clearance.number, response: :wilco }),
        :handled(:accepted),
      )
    ) called
  }
}

test "a timeout comes before a reply in the same second, and the clock runs on at the end" {
  _ = rehearse(["0:00 controller 1 CLIMB", "0:30 controller 2 CLIMB", "1:00 pilot 1 WILCO"])
  expect Transcript.story()[2..] == [
    (60, :timed_out(1)),
    (
      60,
      :said(:reply(Reply { number: 1, response: :wilco }), :handled(:already_closed(:timed_out))),
    ),
    (90, :timed_out(2)),
  ]
  expect Aircraft.carry_out never called
}

test "a number keeps its first clearance" {
  _ = rehearse(["0:00 controller 1 CLIMB", "0:10 controller 1 DESCEND", "0:20 pilot 1 WILCO"])
  expect carried_out() == [climb(1)]
  expect Encoder.pack.calls.count(call => call.args.sender is :controller) == 1
}

test "a lost clearance's WILCO doesn't carry out another" {
  for _ in 0..2 { Encoder.pack.answer_next(:failed(failure)) }
  session = rehearse(["0:00 controller 1 CLIMB", "0:10 controller 1 DESCEND", "0:20 pilot 1 WILCO"])
  expect session.by_number.get(1)?.status == :closed(:not_sent)
  expect Aircraft.carry_out never called
}

test "a lost WILCO or STANDBY leaves its dialogue as it was" {
  for _ in 0..2 { Encoder.unpack_reply.answer_next(:failed(failure)) }
  _ = rehearse(["0:00 controller 1 CLIMB", "0:10 pilot 1 {each("WILCO", "STANDBY")}"])
  expect Transcript.story()[1] is (10, :said(:reply(_), :lost(:raised(_), none)))
  expect Transcript.story()[2..] == [(60, :timed_out(1))]
  expect Aircraft.carry_out never called
}

test "a clearance that the pilot refused isn't carried out, even if the UNABLE is lost" {
  Encoder.pack.answer_next(:ok([]))
  for _ in 0..2 { Encoder.pack.answer_next(:failed(failure)) }
  session = rehearse(["0:00 controller 1 CLIMB", "0:10 pilot 1 UNABLE", "0:20 pilot 1 WILCO"])
  expect Aircraft.carry_out never called
  expect session.by_number.get(1)?.status == :closed(:refused)
  expect Transcript.story()[1] is (10, :said(:reply(_), :lost(:raised(_), some(:refused))))
}

test "a lost UNABLE that's late closes nothing" {
  for _ in 0..2 { Encoder.unpack_reply.answer_next(:failed(failure)) }
  session = rehearse(["0:00 controller 1 CLIMB", "1:00 pilot 1 UNABLE"])
  expect session.by_number.get(1)?.status == :closed(:timed_out)
  expect Transcript.story()[2] is (60, :said(:reply(_), :lost(:raised(_), none)))
}

test "a lost RESEND leaves its dialogue as it was" {
  Encoder.pack.answer_next(:ok([]))
  for _ in 0..2 { Encoder.pack.answer_next(:failed(failure)) }
  _ = rehearse(["0:00 controller 1 CLIMB", "0:50 controller 1 RESEND"])
  expect Transcript.story()[1..]
    == [(50, :said(:resend(1), :lost(:raised("oops"), none))), (60, :timed_out(1))]
}

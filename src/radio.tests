import glue
import sim
import ./encoder_helpers { KeepsProcess }

const climb = Clearance { number: 1, text: "CLIMB" }
const unable = Reply { number: 1, response: :unable }

with Encoder = KeepsProcess {}

// Stands in front of the real library, and panics on message 13, as a call does when it crashes.
type CrashesOn13 {}

CrashesOn13 is Encoder {
  forward stop, load, unpack_reply

  fn pack(self, sender: Sender, number: MessageNumber, words: Str) -> Encoder.pack {
    if number == 13 { panic("the library's process ended") }
    Encoder.pack(sender, number, words)
  }
}

// Decodes every reply as the same one.
type AlwaysDecodes { reply: Reply }

AlwaysDecodes is Encoder {
  forward stop, load, pack

  fn unpack_reply(self, _frame: [u8], _sent: Reply) -> Encoder.unpack_reply { :ok(@reply) }
}

test "a reply arrives as it was sent" (reply: Reply) { expect send_reply(reply).reply == reply }

test "one fault doesn't lose a message" {
  Encoder.pack.answer_next(each(:timed_out, :malformed))
  expect not send_clearance(climb).is_empty()

  Encoder.unpack_reply.answer_next(:failed(glue.LibraryError { message: "IndexError" }))
  expect send_reply(unable).reply == unable
}

test "a second fault loses that message, and not the next" {
  (answer, fault) = each(
    (Encoder.pack.timed_out, Fault.no_answer),
    (Encoder.pack.malformed, Fault.garbled),
    (Encoder.pack.failed(glue.LibraryError { message: "oops" }), Fault.raised("oops")),
  )
  for _ in 0..2 { Encoder.pack.answer_next(answer) }
  expect send_reply(unable) fails fault
  expect send_reply(unable).reply == unable
}

test "a crash loses only the message that causes it" {
  sim.allow_panics(2)
  with Encoder = CrashesOn13 {} {
    expect send_clearance(Clearance { number: 13, text: "CLIMB" }) fails Fault.crashed
    expect not send_clearance(climb).is_empty()
  }
}

test "a reply that's decoded with another number or response never arrives" {
  sim.allow_panics(2)
  wrong = each(Reply { number: 1, response: :wilco }, Reply { number: 2, response: :unable })
  with Encoder = AlwaysDecodes { reply: wrong } { expect send_reply(unable) fails Fault.garbled }
}

// The claims about a session allow the radio to lose any message, so these say when it does.
table Attempt | packing: Encoder.pack | unpacking: Encoder.unpack_reply | fault: Fault? {
  works       | :ok([7])              | :ok(unable)                     | none
  is_late     | :timed_out            | :timed_out                      | :no_answer
  is_canceled | :canceled             | :canceled                       | :no_answer
  is_broken   | :malformed            | :malformed                      | :garbled
  raises      | :failed(oops)         | :failed(oops)                   | :raised("oops")
}

const oops = glue.LibraryError { message: "oops" }

// A second try is only made after a fault.
fn each_run_of_attempts() -> List<Attempt> {
  first = each(Attempt.all)
  if first is :works { [first] } else { [first, each(Attempt.all)] }
}

test "a clearance is lost only if both tries fail" {
  attempts = each_run_of_attempts()
  for attempt in attempts { Encoder.pack.answer_next(attempt.packing) }

  match attempts[attempts.size - 1].fault {
    some(fault) => expect send_clearance(climb) fails fault
    none => expect send_clearance(climb) == [7]
  }

  expect Encoder.pack.calls.size == attempts.size
  expect Encoder.stop.calls.size == attempts.count(attempt => attempt is not :works)
}

test "a reply is lost only if both tries fail, in packing or in unpacking" {
  attempts = each_run_of_attempts()
  for attempt in attempts {
    if attempt is :works or each(false, true) {
      Encoder.pack.answer_next(Attempt.works.packing)
      Encoder.unpack_reply.answer_next(attempt.unpacking)
    } else {
      Encoder.pack.answer_next(attempt.packing)
    }
  }

  match attempts[attempts.size - 1].fault {
    some(fault) => expect send_reply(unable) fails fault
    none => expect send_reply(unable) == Received { frame: [7], reply: unable }
  }

  expect Encoder.pack.calls.size == attempts.size
  expect Encoder.stop.calls.size == attempts.count(attempt => attempt is not :works)
}

import glue
import sim

const climb = Clearance { number: 1, text: "CLIMB" }
const unable = Reply { number: 1, response: :unable }

// Stands in front of the real library, and panics on message 13, as a call does when it crashes.
type CrashesOn13 {}

CrashesOn13 is Encoder {
  forward open, pack_reply, unpack_reply

  fn pack_clearance(self, session: Session, clearance: Clearance) -> Encoder.pack_clearance {
    if clearance.number == 13 { panic("the library's process ended") }
    Encoder.pack_clearance(session, clearance)
  }
}

// Decodes every reply as the same one.
type AlwaysDecodes { reply: Reply }

AlwaysDecodes is Encoder {
  forward open, pack_clearance, pack_reply

  fn unpack_reply(self, _session: Session, _frame: [u8], _sent: Reply) -> Encoder.unpack_reply {
    :ok(@reply)
  }
}

test "a reply arrives as it was sent" (reply: Reply) {
  expect Radio.open().send_reply(reply).reply == reply
}

test "one fault doesn't lose a message" {
  radio = Radio.open()
  Encoder.pack_clearance.answer_next(each(:timed_out, :malformed))
  expect not radio.send_clearance(climb).is_empty()

  Encoder.unpack_reply.answer_next(:failed(glue.LibraryError { message: "IndexError" }))
  expect radio.send_reply(unable).reply == unable
}

test "a second fault loses that message, and not the next" {
  radio = Radio.open()
  (answer, fault) = each(
    (Encoder.pack_reply.timed_out, Fault.no_answer),
    (Encoder.pack_reply.malformed, Fault.garbled),
    (Encoder.pack_reply.failed(glue.LibraryError { message: "oops" }), Fault.raised("oops")),
  )
  for _ in 0..2 { Encoder.pack_reply.answer_next(answer) }
  expect radio.send_reply(unable) fails fault
  expect radio.send_reply(unable).reply == unable
}

test "a crash loses only the message that causes it" {
  sim.allow_panics(2)
  with Encoder = CrashesOn13 {} {
    radio = Radio.open()
    expect radio.send_clearance(Clearance { number: 13, text: "CLIMB" }) fails Fault.crashed
    expect not radio.send_clearance(climb).is_empty()
  }
}

test "a reply that's decoded with another number or response never arrives" {
  sim.allow_panics(2)
  wrong = each(Reply { number: 1, response: :wilco }, Reply { number: 2, response: :unable })
  with Encoder = AlwaysDecodes { reply: wrong } {
    expect Radio.open().send_reply(unable) fails Fault.garbled
  }
}

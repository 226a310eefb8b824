// These tests call the real Python library.
import codec
import ./encoder_helpers { start_new_process }
import ./messages { Response }

fn frame_of(reply: Reply) -> Frame {
  :ok(frame) =
    Encoder.pack(:pilot, reply.number, reply.response.word) else panic("a reply wasn't packed")
  frame
}

test "frames have the documented layout, and the session counts them" {
  start_new_process()
  expect Encoder.pack(:controller, 7, "CLIMB") is :ok(frame)
    and codec.hex(frame) == "00000000000007434c494d420a0f9470"
  expect codec.hex(frame_of(Reply { number: 7, response: :unable })) == "02000100000007a9f77244"
}

test "any reply unpacks as it was packed" (reply: Reply) {
  expect Encoder.unpack_reply(frame_of(reply), reply) == :ok(reply)
}

test "a frame with any bit flipped is refused" {
  reply = Reply { number: 7, response: each(Response.all) }
  frame = frame_of(reply)
  for bit in 0..frame.size * 8 {
    var damaged = copy frame
    damaged[bit / 8] ^= u8(1 << (bit % 8))
    expect Encoder.unpack_reply(damaged, reply) is :failed(_)
  }
}

test "a short frame and a clearance's frame aren't replies" {
  reply = Reply { number: 7, response: :wilco }
  expect Encoder.unpack_reply(frame_of(reply)[1..], reply) is :failed(_)
  expect Encoder.pack(:controller, 7, "") is :ok(frame)
    and Encoder.unpack_reply(frame, reply) is :failed(_)
}

test "a clearance may have any text but control characters" {
  expect Encoder.pack(:controller, 1, "HEADING 270°") is :ok(_)
  expect Encoder.pack(:controller, 2, "CLIMB\u{7}") is :failed(error)
    and error.message == "ValueError: a cockpit display can't show U+0007"
}

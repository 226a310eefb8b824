// What the controller and the pilot say to each other.
import ./flight { Changes }

// A frame has four bytes for this.
pub type MessageNumber = u32

pub table Response | word: Str {
  wilco            | "WILCO"
  unable           | "UNABLE"
  standby          | "STANDBY"
}

// It changes nothing unless its scenario has an `aircraft` line.
pub data Clearance { number: MessageNumber, text: Text, changes: Changes = Changes {} }

// A controller's message of this word alone withdraws the clearance that has its number.
pub const disregard_word: Str = "DISREGARD"

// One of this word alone sends that clearance again.
pub const resend_word: Str = "RESEND"

// The number is that of the clearance that it answers.
pub data Reply { number: MessageNumber, response: Response }

// The pilot sends replies, and the controller sends the other three.
pub type Message =
  | clearance(Clearance)
  | disregard(MessageNumber)
  | resend(MessageNumber)
  | reply(Reply)

// The number of the clearance that it is, or that it's about.
pub fn Message.number(self) -> MessageNumber {
  match self {
    :clearance(clearance) => clearance.number
    :disregard(number) | :resend(number) => number
    :reply(reply) => reply.number
  }
}

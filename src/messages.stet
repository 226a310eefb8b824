// What the controller and the pilot say to each other.

// A frame has four bytes for this.
pub type MessageNumber = u32

pub table Response | word: Str {
  wilco            | "WILCO"
  unable           | "UNABLE"
  standby          | "STANDBY"
}

pub data Clearance { number: MessageNumber, text: Text }

// A controller's message of this word alone withdraws the clearance that has its number.
pub const disregard_word: Str = "DISREGARD"

// The number is that of the clearance that it answers.
pub data Reply { number: MessageNumber, response: Response }

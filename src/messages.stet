// What the controller and the pilot say to each other.

// A frame has four bytes for this.
pub type MessageNumber = u32

pub table Response | word: Str {
  wilco            | "WILCO"
  unable           | "UNABLE"
  standby          | "STANDBY"
}

pub data Clearance { number: MessageNumber, text: Text }

// The number is that of the clearance that it answers.
pub data Reply { number: MessageNumber, response: Response }

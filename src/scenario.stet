// Reads a scenario file, which scripts both sides of a session. README.md describes the format.
import ./clock
import ./dialogue { Seconds, Windows }
import ./flight { Changes, Flight }
import ./messages {
  Clearance, Message, MessageNumber, Reply, Response, disregard_word, resend_word,
}
import ./mistakes { InvalidLine, Problem }
import ./phrases
import ./splitting { runs_of_letters_and_digits, with_plain_line_ends, words_between_spaces }

const default_windows = Windows { normal: 60, standby: 180 }

pub data Step { at: Seconds, message: Message }

pub type Scenario {
  pub readonly windows: Windows,
  pub readonly start: Flight? = none,  // from the `aircraft` line
  pub readonly steps: List<Step>,
}
  claim is_in_order(@steps)

// Time never goes backward. Several steps may share a second.
pub spec fn is_in_order(steps: [Step]) -> Bool {
  every later in 0..steps.size {
    every earlier in 0..later { steps[earlier].at <= steps[later].at }
  }
}

pub fn parse(file: [u8]) -> Scenario {
  var reader = Reader {}, line_number = 0
  for line in with_plain_line_ends(file).split('\n') {
    line_number += 1
    reader.read_line(line) catch problem { fail InvalidLine { line_number, problem } }
  }

  Reader { windows, start, steps, .. } = take reader
  Scenario { windows: windows else default_windows, start, steps }
}

// What the lines so far have given.
type Reader {
  windows: Windows? = none,
  start: Flight? = none,
  steps: List<Step> = [],
  used_numbers: Set<MessageNumber> = Set(),
}
  claim is_in_order(@steps)

fn Reader.read_line(edit self, line: [u8]) {
  words = words_between_spaces(line.utf8() else fail Problem.not_utf8)
  first = words.first() else return
  if first.starts_with("#") { return }

  if first.equals_no_case_ascii("windows") {
    @read_windows(words[1..])
  } else if first.equals_no_case_ascii("aircraft") {
    @read_aircraft(words[1..])
  } else {
    @read_step(parse_time(first), words[1..])
  }
}

fn Reader.read_windows(edit self, words: [Str]) {
  if @windows is not none or not @steps.is_empty() { fail Problem.misplaced_windows }
  @windows = parse_windows(words)
}

fn Reader.read_aircraft(edit self, words: [Str]) {
  if @start is not none or not @steps.is_empty() { fail Problem.misplaced_aircraft }
  @start = phrases.parse_flight(words) else fail Problem.bad_aircraft
}

fn Reader.read_step(edit self, at: Seconds, words: [Str]) {
  if @steps.last() is some(previous) and at < previous.at { fail Problem.out_of_order }
  message = parse_message(words, has_aircraft: @start is not none)
  if message is :clearance(clearance) { @use_number_of(clearance) }
  @steps.push(Step { at, message })
}

// Under a number that's in use, a clearance with DISREGARD or RESEND in it wouldn't be sent, and
// the one that it was meant to withdraw or resend would go on as it was.
fn Reader.use_number_of(edit self, clearance: Clearance) {
  if @used_numbers.has(clearance.number) and has_keyword(clearance.text) {
    fail Problem.keyword_not_alone
  }

  @used_numbers.add(clearance.number)
}

fn parse_time(word: Str) -> Seconds { clock.parse(word) else fail Problem.bad_time }

fn parse_windows(words: [Str]) -> Windows {
  [first, second] = words else fail Problem.bad_windows
  normal = parse_time(first)
  standby = parse_time(second)
  if normal == 0 { fail Problem.empty_window }
  if standby <= normal { fail Problem.short_standby }
  Windows { normal, standby }
}

fn parse_message(words: [Str], has_aircraft: Bool) -> Message {
  speaker = words.first() else fail Problem.bad_speaker
  match speaker.lower_ascii() {
    "controller" => parse_instruction(words[1..], has_aircraft)
    "pilot" => :reply(parse_reply(words[1..]))
    else => fail Problem.bad_speaker
  }
}

fn parse_instruction(words: [Str], has_aircraft: Bool) -> Message {
  number = leading_number(words) else fail Problem.bad_number
  if words.size == 1 { fail Problem.no_clearance }
  text = words[1..].join(" ")
  if has_note(text) { fail Problem.note_in_message }
  if text.equals_no_case_ascii(disregard_word) { return :disregard(number) }
  if text.equals_no_case_ascii(resend_word) { return :resend(number) }
  changes = if has_aircraft { phrases.parse_changes(text) } else { Changes {} }
  :clearance(Clearance { number, text, changes })
}

// A `#` may begin a number, as in #2 IN SEQUENCE. Any other was probably meant to begin a comment.
fn has_note(text: Str) -> Bool {
  text.split('#').list()[1..].any(after => after.get(0) is not some('0'..='9'))
}

fn has_keyword(text: Str) -> Bool {
  runs_of_letters_and_digits(text)
    .any(run => run.equals_no_case_ascii(disregard_word) or run.equals_no_case_ascii(resend_word))
}

fn parse_reply(words: [Str]) -> Reply {
  number = leading_number(words) else fail Problem.bad_number
  [_, word] = words else fail Problem.bad_response
  response = Response.from_name(word.lower_ascii()) else fail Problem.bad_response
  Reply { number, response }
}

fn leading_number(words: [Str]) -> MessageNumber? {
  MessageNumber.of(try (try words.first()).parse_digits(10))
}

// A whole file.

const sample = """
  # A slow pilot.
  windows 0:30 2:00

  0:05 controller 7 CLIMB TO FL350 #2 IN SEQUENCE
  0:05 pilot 7 STANDBY
  """

test "a scenario gives its windows and its steps" {
  scenario = parse(sample)
  expect scenario.windows == Windows { normal: 30, standby: 120 }
  expect scenario.steps == [
    Step {
      at: 5,
      message: :clearance(Clearance { number: 7, text: "CLIMB TO FL350 #2 IN SEQUENCE" }),
    },
    Step { at: 5, message: :reply(Reply { number: 7, response: :standby }) },
  ]
}

test "an empty scenario has the usual windows" {
  expect parse("") == Scenario { windows: Windows { normal: 60, standby: 180 }, steps: [] }
}

test "a mistake is reported with its line" {
  (line, problem) = each(
    ("soon pilot 1 WILCO", Problem.bad_time),
    ("0:09 pilot 1 WILCO", Problem.out_of_order),
    ("0:10", Problem.bad_speaker),
    ("0:10 tower 1 WILCO", Problem.bad_speaker),
    ("0:10 controller", Problem.bad_number),
    ("0:10 controller CLIMB", Problem.bad_number),
    ("0:10 pilot -1 WILCO", Problem.bad_number),
    ("0:10 pilot 4294967296 WILCO", Problem.bad_number),
    ("0:10 controller 2", Problem.no_clearance),
    ("0:10 pilot 1", Problem.bad_response),
    ("0:10 pilot 1 ROGER", Problem.bad_response),
    ("0:10 pilot 1 WILCO UNABLE", Problem.bad_response),
    ("windows 1:00 3:00", Problem.misplaced_windows),
    ("aircraft FL310 090 280", Problem.misplaced_aircraft),
  )
  expect parse("0:10 controller 1 CLIMB\n\n{line}\n") fails InvalidLine { line_number: 3, problem }
}

expect parse([0xff]) fails InvalidLine { line_number: 1, problem: :not_utf8 }

test "a damaged file is read or refused, and never panics" (position: u16, new_byte: u8?) {
  var file = copy sample.bytes
  index = Int(position) % file.size
  if new_byte is some(byte) { file[index] = byte } else { file.truncate(index) }
  scenario = parse(file) catch InvalidLine(_) { return }
  expect scenario.steps.map(step => step.at).is_sorted()
}

// Lines, and the spaces in them.

// All that Unicode says must end a line.
table LineEnd         | characters: Str {
  line_feed           | "\n"
  cr_lf               | "\r\n"
  carriage_return     | "\r"
  vertical_tab        | "\u{b}"
  form_feed           | "\u{c}"
  next_line           | "\u{85}"
  line_separator      | "\u{2028}"
  paragraph_separator | "\u{2029}"
}

test "case, spacing and a Windows editor's marks don't matter" {
  expect parse("\u{feff}0:00\tController  1  Turn   left\r\n  0:01 PILOT 1 Wilco \r\n")
    == parse("0:00 controller 1 Turn left\n0:01 pilot 1 WILCO")
}

// The claims about a session start from what was read, so a misread line would get past them all.
test "any scenario reads back as it was written" (
  windows: Windows,
  moves: List<(Seconds, MessageNumber, Response?, LineEnd)>,
) {
  var text = "windows {clock.format(windows.normal)} {clock.format(windows.standby)}\n"
  var steps = List<Step>()
  for index, (at, number, reply, end) in moves.sorted_by(move => move.0) {
    text.add("# Step {index}{end.characters}")
    if reply is some(response) {
      text.add("{clock.format(at)} pilot {number} {response.word}{end.characters}")
      steps.push(Step { at, message: :reply(Reply { number, response }) })
    } else {
      clearance = Clearance { number, text: "Squawk {index}" }
      text.add("{clock.format(at)} controller {number} {clearance.text}{end.characters}")
      steps.push(Step { at, message: :clearance(clearance) })
    }
  }

  scenario = parse(text)
  expect scenario.windows == windows and scenario.steps == steps
}

test "any line end counts as one line in a mistake's report" {
  end = each(LineEnd.all).characters
  expect parse("0:10 controller 1 CLIMB{end}{end}0:10 pilot 1 ROGER{end}") fails InvalidLine {
    line_number: 3,
    problem: :bad_response,
  }
}

test "a line that ends with a carriage return alone doesn't swallow the next" {
  expect parse("# Lesson\r0:00 controller 1 CLIMB\r0:10 pilot 1 UNABLE\r")
    == parse("0:00 controller 1 CLIMB\n0:10 pilot 1 UNABLE\n")
}

// The `windows` and `aircraft` lines.

test "windows that make no sense are refused" {
  (text, problem) = each(
    ("\nwindows 1:00", Problem.bad_windows),
    ("\nwindows 60 180", Problem.bad_time),
    ("\nwindows 0:00 1:00", Problem.empty_window),
    ("\nwindows 1:00 1:00", Problem.short_standby),
    ("\nwindows 3:00 1:00", Problem.short_standby),
    ("windows 1:00 3:00\nwindows 1:00 3:00", Problem.misplaced_windows),
  )
  expect parse(text) fails InvalidLine { line_number: 2, problem }
}

test "an `aircraft` line gives the start, before or after the windows" {
  text =
    each("Aircraft fl080 005 220\nwindows 0:30 1:00", "windows 0:30 1:00\naircraft FL080 005 220")
  expect parse(text).start == Flight { level: 80, course: :heading(5), speed: 220 }
}

test "a bad or second `aircraft` line is refused" {
  rest = each(
    "",
    "FL310 090",
    "FL310 090 280 KT",
    "310 090 280",
    "FL31 090 280",
    "FL310 000 280",
    "FL310 90 280",
    "FL310 090 1000",
  )
  expect parse("\naircraft {rest}") fails InvalidLine { line_number: 2, problem: :bad_aircraft }
  expect parse("aircraft FL310 090 280\n".repeat(2)) fails InvalidLine {
    line_number: 2,
    problem: :misplaced_aircraft,
  }
}

test "a clearance only sets something in a scenario with an `aircraft` line" {
  line = "0:00 controller 1 Climb to  FL350"
  climb = Clearance { number: 1, text: "Climb to FL350" }
  expect parse(line).steps[0].message == :clearance(climb)
  expect parse("aircraft FL310 090 280\n{line}").steps[0].message
    == :clearance(Clearance { ..climb, changes: Changes { level: 350 } })
}

// DISREGARD and RESEND.

test "only the word DISREGARD or RESEND by itself withdraws or resends" {
  (message, alone, in_other_text) = each(
    (
      Message.disregard(1),
      ["DISREGARD", "disRegard"],
      ["DISREGARD THE ATIS", "DISREGARD,", "DISREGARDED"],
    ),
    (Message.resend(1), ["RESEND", "reSend"], ["RESEND POSITION REPORT", "RESEND,", "RESENDING"]),
  )
  for word in alone {
    expect parse("0:00 controller 1  {word} ").steps == [Step { at: 0, message }]
  }

  for text in in_other_text {
    expect parse("0:00 controller 1 {text}").steps
      == [Step { at: 0, message: :clearance(Clearance { number: 1, text }) }]
  }
}

// What may stand next to a word, and whether it makes that part of a longer word.
table Neighbor   | text: Str  | joins: Bool {
  nothing        | ""         | false
  another_word   | " NOW "    | false
  full_stop      | "."        | false
  comma          | ","        | false
  underscore     | "_"        | false
  quotation_mark | "”"        | false
  no_break_space | "\u{a0}"   | false
  zero_width     | "\u{200b}" | false
  control        | "\u{7}"    | false
  letter         | "S"        | true
  accented       | "É"        | true
  digit          | "2"        | true
}

type Keyword = disregard | resend
type Said = clearance | reply | keyword(Neighbor, Keyword, Neighbor) | alone(Keyword)

// A line that's meant for an earlier clearance is either obeyed or refused, and never passed over.
test "a DISREGARD or a RESEND for an earlier clearance is never taken for a new one" (
  moves: List<(Bool, Said)>,
  is_upper: Bool,
) {
  var text = "", steps = List<Step>()
  for index, (is_first_number, said) in moves {
    number: MessageNumber = if is_first_number { 1 } else { 2 }
    (line, message) = written(number, said, is_upper)
    text.add("0:00 {line}\n")
    has_clearance =
      steps.any(step => step.message is :clearance(earlier) and earlier.number == number)
    if has_clearance and has_keyword_among_other_text(said) {
      expect parse(text) fails InvalidLine { line_number: index + 1, .. }
      return
    }

    steps.push(Step { at: 0, message })
  }

  expect parse(text).steps == steps
}

fn has_keyword_among_other_text(said: Said) -> Bool {
  said is :keyword(before, _, after)
    and not (before.joins or after.joins)
    and (before, after) != (:nothing, :nothing)
}

// Returns a line without its time, and the message that it is unless it's a mistake.
fn written(number: MessageNumber, said: Said, is_upper: Bool) -> (Text, Message) {
  match said {
    :clearance => written_clearance(number, "SQUAWK 7000")
    :reply => ("pilot {number} WILCO", :reply(Reply { number, response: :wilco }))
    :alone(keyword) | :keyword(:nothing, keyword, :nothing) => (
      "controller {number} {keyword.spelled(is_upper)}",
      if keyword is :disregard { :disregard(number) } else { :resend(number) },
    )
    :keyword(before, keyword, after) =>
      written_clearance(number, "{before.text}{keyword.spelled(is_upper)}{after.text}".trim())
  }
}

fn written_clearance(number: MessageNumber, text: Str) -> (Text, Message) {
  ("controller {number} {text}", :clearance(Clearance { number, text }))
}

fn Keyword.spelled(self, is_upper: Bool) -> Text {
  if is_upper { @name.upper_ascii() } else { @name }
}

// A `#` in a message.

// What a `#` can have straight after it, including nothing and digits of other scripts.
table Piece  | text: Str {
  hash       | "#"
  zero       | "0"
  nine       | "9"
  below_zero | "/"
  above_nine | ":"
  wide_digit | "２"
  letter     | "x"
  spaced     | " 2"
}

test "a message is only played if each `#` in it begins a number" (pieces: List<Piece>) {
  start = each("", "aircraft FL310 090 280")
  text = "SQUAWK 7000" + pieces.map(piece => piece.text).join("")
  file = "{start}\n  #Any # comment #\n0:00 controller 1 {text}"
  hashes = pieces.count(piece => piece is :hash)
  if hashes == text.count("#0") + text.count("#9") {
    expect parse(file).steps == [Step { at: 0, message: :clearance(Clearance { number: 1, text }) }]
  } else {
    expect parse(file) fails InvalidLine { line_number: 3, .. }
  }
}

test "no line but a comment's can have a note" {
  line = each(
    "windows 1:00 3:00",
    "aircraft FL310 090 280",
    "0:00 controller 1",
    "0:00 controller 1 SQUAWK 7000",
    "0:00 controller 1 DISREGARD",
    "0:00 controller 1 RESEND",
    "0:00 pilot 1 WILCO",
  )
  note = each(" # later", "#later", " #", "\t## 2", " #2 # later")
  expect parse("{line}{note}") fails InvalidLine { line_number: 1, .. }
}

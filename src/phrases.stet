// Reads the levels, courses and speeds that a scenario gives. README.md lists their forms.
import unicode
import ./flight { Changes, Course, Flight, Heading, Item, Knots, Level }
import ./mistakes { Problem }
import ./splitting { runs_of_letters_and_digits, words_between_spaces }

// A part with one of these was probably meant to set something, so it has to fit a form.
const reserved_words: List<Text> = [
  "CLIMB",
  "DESCEND",
  "MAINTAIN",
  "TURN",
  "HEADING",
  "DIRECT",
  "SPEED",
  "PROCEED",
  "REDUCE",
  "INCREASE",
]

// Reads the words after `aircraft`, such as FL310 090 280.
pub fn parse_flight(words: [Str]) -> Flight? {
  [level, heading, speed] = words else return none
  Flight {
    level: try parse_level(level.upper_ascii()),
    course: try parse_heading(heading),
    speed: try parse_speed(speed),
  }
}

// Returns what a clearance's text sets.
pub fn parse_changes(text: Str) -> Changes {
  var changes = Changes {}
  for part in text.upper_ascii().split(',') {
    added = parse_part(part) else {
      if looks_like_form(part) { fail Problem.unclear_part }
      continue
    }

    if Item.all.any(item => added.sets(item) and changes.sets(item)) { fail Problem.item_set_twice }
    changes = Changes {
      level: added.level else changes.level,
      course: added.course else changes.course,
      speed: added.speed else changes.speed,
    }
  }

  changes
}

// Returns none if the part, which is in capitals, fits no form.
fn parse_part(part: Str) -> Changes? {
  match words_between_spaces(part) {
    ["CLIMB" | "DESCEND", "TO", level] | ["MAINTAIN", level] => Changes {
      level: try parse_level(level),
    }
    ["TURN", "LEFT" | "RIGHT", "HEADING", heading] | ["FLY", "HEADING", heading] => Changes {
      course: try parse_heading(heading),
    }
    ["PROCEED", "DIRECT", "TO", waypoint] => Changes { course: try parse_waypoint(waypoint) }
    ["REDUCE" | "INCREASE", "SPEED", "TO", speed, "KT"] | ["MAINTAIN", speed, "KT"] => Changes {
      speed: try parse_speed(speed),
    }
    else => none
  }
}

// The part is in capitals. A level after TO gives away a climb or a descent whose verb is
// misspelled.
fn looks_like_form(part: Str) -> Bool {
  runs = runs_of_letters_and_digits(part)
  for index, run in runs {
    if reserved_words.any(reserved => reserved == run) { return true }
    if run == "TO" and runs.get(index + 1) is some(next) and looks_like_level(next) { return true }
  }

  false
}

fn looks_like_level(run: Str) -> Bool {
  digits = run.strip_prefix("FL") else return false
  not digits.is_empty() and digits.chars.all(c => unicode.is_digit(c))
}

fn parse_level(word: Str) -> Level? { Level.of(try three_digits(try word.strip_prefix("FL"))) }

fn parse_heading(word: Str) -> Course? { :heading(try Heading.of(try three_digits(word))) }

fn parse_waypoint(word: Str) -> Course? {
  if word.bytes.all(byte => byte.is_letter() or byte.is_digit()) { :direct(word) } else { none }
}

fn parse_speed(word: Str) -> Knots? { Knots.of(try three_digits(word)) }

fn three_digits(word: Str) -> Int? {
  if word.size == 3 { word.parse_digits(10) } else { none }
}

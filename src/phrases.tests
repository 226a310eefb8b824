test "each form sets its item, in any case" {
  (text, changes) = each(
    ("CLIMB TO FL350", Changes { level: 350 }),
    ("DESCEND TO FL000", Changes { level: 0 }),
    ("MAINTAIN FL999", Changes { level: 999 }),
    ("TURN LEFT HEADING 001", Changes { course: :heading(1) }),
    ("TURN RIGHT HEADING 360", Changes { course: :heading(360) }),
    ("FLY HEADING 090", Changes { course: :heading(90) }),
    ("PROCEED DIRECT TO LL27R", Changes { course: :direct("LL27R") }),
    ("PROCEED DIRECT TO SPEED", Changes { course: :direct("SPEED") }),
    ("REDUCE SPEED TO 000 KT", Changes { speed: 0 }),
    ("INCREASE SPEED TO 999 KT", Changes { speed: 999 }),
    ("MAINTAIN 250 KT", Changes { speed: 250 }),
  )
  expect parse_changes(text) == changes and parse_changes(text.lower_ascii()) == changes
}

test "a clearance sets what all of its parts do" {
  expect parse_changes("MAINTAIN 250 KT ,, SQUAWK 7000,FLY HEADING 270, CLIMB TO FL350,")
    == Changes { level: 350, course: :heading(270), speed: 250 }
}

test "a part that fits no form and has no reserved word sets nothing" {
  text =
    each(",", "EXPECT FL200", "250 KT", "RETURN TO STAND", "FOLLOW SPEEDBIRD", "TURN1", "TURNÉ")
  expect parse_changes(text) == Changes {}
}

test "a reserved word in a part that fits no form is a mistake" {
  word = each(
    "climb",
    "descend",
    "maintain",
    "turn",
    "heading",
    "direct",
    "speed",
    "proceed",
    "reduce",
    "increase",
  )
  text = each(word, "SQUAWK 7000, SAY {word} NOW", "{word}?", "X/{word}", "{word}\u{a0}NOW")
  expect parse_changes(text) fails Problem.unclear_part
}

test "a part that nearly fits a form is a mistake" {
  text = each(
    "CLIMB TO FL35",
    "CLIMB TO FL0350",
    "CLIMB TO FL+35",
    "CLIMB TO FL 350",
    "CLIMB TO 350",
    "CLIMB FL350",
    "CLIMB TO FL350.",
    "CLIMB TO FL350 NOW",
    "WHEN READY CLIMB TO FL350",
    "FLY HEADING 000",
    "FLY HEADING 361",
    "FLY HEADING 90",
    "TURN HEADING 090",
    "PROCEED DIRECT TO",
    "PROCEED DIRECT TO NEW YORK",
    "PROCEED DIRECT TO KÖLN",
    "PROCEED DIRECT TO A-1",
    "MAINTAIN 250",
    "MAINTAIN 250KT",
    "MAINTAIN FL250 KT",
    "REDUCE SPEED TO 90 KT",
    "DESCENT TO FL200",
    "DES\u{ad}CEND TO FL200",
    "REDUCE TO 250 KT",
    "PROCEED TO KONAN",
  )
  expect parse_changes(text) fails Problem.unclear_part
}

test "two parts can't set the same item, even alike" {
  text = each(
    "CLIMB TO FL350, MAINTAIN FL350",
    "FLY HEADING 270, PROCEED DIRECT TO KONAN",
    "MAINTAIN 250 KT, CLIMB TO FL350, REDUCE SPEED TO 240 KT",
  )
  expect parse_changes(text) fails Problem.item_set_twice
}

const every_form: List<Text> = [
  "CLIMB TO FL350",
  "DESCEND TO FL200",
  "MAINTAIN FL350",
  "TURN LEFT HEADING 270",
  "TURN RIGHT HEADING 270",
  "FLY HEADING 270",
  "PROCEED DIRECT TO KONAN",
  "REDUCE SPEED TO 250 KT",
  "INCREASE SPEED TO 250 KT",
  "MAINTAIN 250 KT",
]

test "a form with one word misspelled or left out never passes for a part that sets nothing" {
  form = every_form[each(0..every_form.size)]
  var words = form.words().map(word => "{word}")
  index = each(0..words.size)
  right = copy words[index]
  words[index] = each("", "{right}T", "{right[1..]}", "{right[..1]}\u{ad}{right[1..]}")
  changes = parse_changes(words.join(" ")) catch Problem.unclear_part { return }

  // These forms have no other word to go by, as README.md warns.
  is_only_clue = right == "MAINTAIN" or (right == "HEADING" and form.starts_with("FLY"))
  expect changes.is_empty() == is_only_clue
}

// No run of these fits a form.
table Word    | text: Str {
  to          | "to"
  into        | "INTO"
  level       | "FL200"
  short_level | "fl5"
  long_level  | "FL12345678901234567890"
  wide_level  | "FL２００"
  no_digits   | "FL"
  no_prefix   | "200"
  with_letter | "FL200A"
  flow        | "FLOW"
  expect_word | "EXPECT"
  procedure   | "PROCEEDS"
}

table Gap     | text: Str {
  space       | " "
  punctuation | ": ("
  soft_hyphen | "\u{ad}"
  comma       | ", "
}

test "other words are a mistake just if a level comes next after a TO, in one part" (
  words: List<(Gap, Word)>,
) {
  text = words.map(((gap, word)) => "{gap.text}{word.text}").join("")
  var has_target = false
  for index in 1..words.size {
    if (words[index - 1].1, words[index].1)
          is (:to, :level | :short_level | :long_level | :wide_level)
        and words[index].0 is not :comma {
      has_target = true
    }
  }

  if has_target {
    expect parse_changes(text) fails Problem.unclear_part
  } else {
    expect parse_changes(text) == Changes {}
  }
}

// Times as scenarios and transcripts write them: minutes and seconds, as in 1:05 or 90:00.
import ./dialogue { Seconds }

pub fn parse(text: Str) -> Seconds? {
  (minute_digits, some(second_digits)) = text.cut(':') else return none
  minutes = try Seconds.of(try minute_digits.parse_digits(10))
  seconds = try second_digits.parse_digits(10)
  if second_digits.size != 2 or seconds >= 60 { return none }
  Seconds.of(Int(minutes) * 60 + Int(seconds))
}

pub fn format(seconds: Int) -> Text { "{seconds / 60}:{(seconds % 60).zero_pad(2)}" }

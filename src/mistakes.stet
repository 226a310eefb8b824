// What can be wrong with a scenario, and how each mistake is reported.

pub table Problem    | message: LogLine {
  not_utf8           | "the line isn't UTF-8"
  bad_time           | "expected a time in minutes and seconds, such as 1:05"
  out_of_order       | "this time is earlier than the one before it"
  bad_speaker        | "expected `controller` or `pilot` after the time"
  bad_number         | "expected a message number from 0 to 4294967295"
  no_clearance       | "expected the clearance's text after its number"
  bad_response       | "expected just WILCO, UNABLE or STANDBY after the number"
  bad_windows        | "expected two times, as in `windows 1:00 3:00`"
  empty_window       | "the response window can't be 0:00"
  short_standby      | "the STANDBY window has to be longer than the response window"
  misplaced_windows  | "`windows` can only be given once, before the first message"
  bad_aircraft       | "expected a level, a heading from 001 to 360 and a speed, as in `aircraft FL310 090 280`"
  misplaced_aircraft | "`aircraft` can only be given once, before the first message"
  unclear_part       | "a part of this clearance looks like a level, a course or a speed, but fits none of their forms"
  item_set_twice     | "this clearance sets the level, the course or the speed twice"
  keyword_not_alone  | "an earlier clearance has this number, so DISREGARD or RESEND has to be the whole message"
  note_in_message    | "a `#` in a message needs a digit straight after it, and a comment needs its own line"
}

pub data InvalidLine { line_number: Int, problem: Problem }

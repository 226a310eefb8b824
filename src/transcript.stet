// Prints what happens in a session, and then what became of each clearance.
import codec
import printf
import ./aircraft { SimulatedAircraft }
import ./clock
import ./dialogue { Effect, Outcome }
import ./dialogues { Dialogues }
import ./events { Event, Fate, Transcript }
import ./flight { Flight }
import ./messages { Message, MessageNumber, disregard_word, resend_word }
import ./radio { Fault }

pub type Printer { shows_frames: Bool, pub readonly lost_messages: Int = 0 }

pub fn Printer.new(shows_frames: Bool) -> Printer { Printer { shows_frames } }

pub Printer is Transcript {
  fn record(edit self, at: Int, event: Event) {
    if event is :said(_, :lost(_, _)) { @lost_messages += 1 }
    if event is :on_air(_, _) and not @shows_frames { return }
    print("{clock.format(at).pad_start(6)}  {describe(event)}")
  }
}

// The marks come from the aircraft's own record, and not from the dialogues.
pub fn print_summary(session: Dialogues, plane: SimulatedAircraft) {
  print("")
  var carried_out = 0
  for number, each_dialogue in session.by_number {
    :closed(outcome) = each_dialogue.status else panic("the session has ended")
    is_carried_out = plane.has_carried_out(number)
    if is_carried_out { carried_out += 1 }
    mark = if is_carried_out { "[x]" } else { "[ ]" }
    print("{mark} {columns(number, outcome_text(outcome), each_dialogue.clearance.text)}")
  }

  total = session.by_number.size.with_noun("clearance", "clearances")
  print("The aircraft carried out {carried_out.with_commas()} of {total}.")
  if plane.flight is some(flight) { print("It ends at {flight_text(flight)}.") }
}

// A line may hold text from the scenario or from the encoder.
fn print(line: Str) { Console.print(printf.replace_control_chars(line)) }

fn columns(number: MessageNumber, label: Str, text: Str) -> Text {
  "{"#{number}".pad_end(4)} {label.pad_end(10)}  {text}"
}

fn describe(event: Event) -> Text {
  match event {
    :said(message, fate) => {
      (speaker, words) = speaker_and_words(message)
      columns(message.number(), speaker, "{words} ({fate_text(fate)})")
    }
    :on_air(number, frame) => columns(number, "radio", codec.hex(frame))
    :replaced(older, newer) => columns(older, "controller", "REPLACED BY #{newer}")
    :timed_out(number) => columns(number, "clock", "TIMED OUT")
    :carried_out(clearance) => columns(clearance.number, "aircraft", "CARRIES OUT {clearance.text}")
    :now_flying(number, flight) => columns(number, "aircraft", "NOW {flight_text(flight)}")
  }
}

fn flight_text(flight: Flight) -> Text {
  course = match flight.course {
    :heading(degrees) => "HEADING {degrees.zero_pad(3)}"
    :direct(waypoint) => "DIRECT {waypoint}"
  }

  "FL{flight.level.zero_pad(3)}, {course}, {flight.speed.zero_pad(3)} KT"
}

fn speaker_and_words(message: Message) -> (Str, Str) {
  match message {
    :clearance(clearance) => ("controller", clearance.text)
    :disregard(_) => ("controller", disregard_word)
    :resend(_) => ("controller", resend_word)
    :reply(reply) => ("pilot", reply.response.word)
  }
}

fn fate_text(fate: Fate) -> Text {
  match fate {
    :opened(deadline) => deadline_text(deadline)
    :number_reused => "not sent: its number is already used"
    :handled(effect) => effect_text(effect)
    :lost(fault, closed_as) => "{loss_text(closed_as)}: {fault_text(fault)}"
  }
}

fn deadline_text(deadline: Int) -> Text { "reply before {clock.format(deadline)}" }

fn loss_text(closed_as: Outcome?) -> Text {
  match closed_as {
    none => "lost"
    some(:not_sent) => "not sent"
    some(outcome) => "{outcome_text(outcome)}, though lost"
  }
}

fn effect_text(effect: Effect) -> Text {
  match effect {
    :accepted => "accepted"
    :refused => "refused"
    :withdrawn => "withdrawn"
    :extended(deadline) => deadline_text(deadline)
    :already_extended => "no change: already standing by"
    :already_closed(:not_sent) => "ignored: the clearance wasn't sent"
    :already_closed(outcome) => "ignored: already {outcome_text(outcome)}"
    :unknown_number => "ignored: no clearance has this number"
  }
}

table outcome_text(outcome: Outcome) -> Str {
  :accepted  => "accepted"
  :refused   => "refused"
  :withdrawn => "withdrawn"
  :replaced  => "replaced"
  :timed_out => "timed out"
  :not_sent  => "not sent"
}

fn fault_text(fault: Fault) -> Text {
  match fault {
    :crashed => "the encoder crashed"
    :garbled => "the encoder garbled it"
    :no_answer => "the encoder didn't answer"
    :raised(message) => "the encoder raised {message}"
  }
}

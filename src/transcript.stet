// Prints what happens in a session, and then what became of each clearance.
import codec
import printf
import ./aircraft { SimulatedAircraft }
import ./clock
import ./dialogue { Effect, Outcome }
import ./dialogues { Dialogues }
import ./events { Event, Transcript }
import ./flight { Flight }
import ./messages { Clearance, MessageNumber, Reply, disregard_word, resend_word }
import ./radio { Fault }

pub type Printer { shows_frames: Bool, pub readonly lost_messages: Int = 0 }

pub fn Printer.new(shows_frames: Bool) -> Printer { Printer { shows_frames } }

pub Printer is Transcript {
  fn record(edit self, at: Int, event: Event) {
    if event is :clearance_lost(_, _)
        | :reply_lost(_, _, _)
        | :disregard_lost(_, _, _)
        | :resend_lost(_, _) {
      @lost_messages += 1
    }

    if event is :on_air(_, _) and not @shows_frames { return }
    print("{clock.format(at).pad_start(6)}  {describe(event)}")
  }
}

// The marks come from the aircraft's own record, and not from the dialogues.
pub fn print_summary(session: Dialogues, plane: SimulatedAircraft) {
  print("")
  var carried_out = 0
  for number, each_dialogue in session.by_number {
    :closed(outcome) = each_dialogue.status else panic("the session has ended")
    is_carried_out = plane.has_carried_out(number)
    if is_carried_out { carried_out += 1 }
    mark = if is_carried_out { "[x]" } else { "[ ]" }
    print("{mark} {columns(number, outcome_text(outcome), each_dialogue.clearance.text)}")
  }

  total = session.by_number.size.with_noun("clearance", "clearances")
  print("The aircraft carried out {carried_out.with_commas()} of {total}.")
  if plane.flight is some(flight) { print("It ends at {flight_text(flight)}.") }
}

// A line may hold text from the scenario or from the encoder.
fn print(line: Str) { Console.print(printf.replace_control_chars(line)) }

fn columns(number: MessageNumber, label: Str, text: Str) -> Text {
  "{"#{number}".pad_end(4)} {label.pad_end(10)}  {text}"
}

fn describe(event: Event) -> Text {
  match event {
    :on_air(number, frame) => columns(number, "radio", codec.hex(frame))
    :sent(clearance, deadline) =>
      controller_says(clearance, "reply before {clock.format(deadline)}")
    :replaced(older, newer) => columns(older, "controller", "REPLACED BY #{newer}")
    :number_reused(clearance) => controller_says(clearance, "not sent: its number is already used")
    :clearance_lost(clearance, fault) => controller_says(clearance, "not sent: {fault_text(fault)}")
    :replied(reply, effect) => pilot_says(reply, effect_text(effect))
    :reply_lost(reply, fault, false) => pilot_says(reply, "lost: {fault_text(fault)}")
    :reply_lost(reply, fault, true) =>
      pilot_says(reply, "refused, though lost: {fault_text(fault)}")
    :disregarded(number, effect) => controller_withdraws(number, effect_text(effect))
    :disregard_lost(number, fault, false) =>
      controller_withdraws(number, "lost: {fault_text(fault)}")
    :disregard_lost(number, fault, true) =>
      controller_withdraws(number, "withdrawn, though lost: {fault_text(fault)}")
    :resent(number, effect) => controller_resends(number, effect_text(effect))
    :resend_lost(number, fault) => controller_resends(number, "lost: {fault_text(fault)}")
    :timed_out(number) => columns(number, "clock", "TIMED OUT")
    :carried_out(clearance) => columns(clearance.number, "aircraft", "CARRIES OUT {clearance.text}")
    :now_flying(number, flight) => columns(number, "aircraft", "NOW {flight_text(flight)}")
  }
}

fn flight_text(flight: Flight) -> Text {
  course = match flight.course {
    :heading(degrees) => "HEADING {degrees.zero_pad(3)}"
    :direct(waypoint) => "DIRECT {waypoint}"
  }

  "FL{flight.level.zero_pad(3)}, {course}, {flight.speed.zero_pad(3)} KT"
}

fn controller_says(clearance: Clearance, note: Str) -> Text {
  columns(clearance.number, "controller", "{clearance.text} ({note})")
}

fn controller_withdraws(number: MessageNumber, note: Str) -> Text {
  columns(number, "controller", "{disregard_word} ({note})")
}

fn controller_resends(number: MessageNumber, note: Str) -> Text {
  columns(number, "controller", "{resend_word} ({note})")
}

fn pilot_says(reply: Reply, note: Str) -> Text {
  columns(reply.number, "pilot", "{reply.response.word} ({note})")
}

fn effect_text(effect: Effect) -> Text {
  match effect {
    :accepted => "accepted"
    :refused => "refused"
    :withdrawn => "withdrawn"
    :extended(deadline) => "reply before {clock.format(deadline)}"
    :already_extended => "no change: already standing by"
    :already_closed(:not_sent) => "ignored: the clearance wasn't sent"
    :already_closed(outcome) => "ignored: already {outcome_text(outcome)}"
    :unknown_number => "ignored: no clearance has this number"
  }
}

table outcome_text(outcome: Outcome) -> Str {
  :accepted  => "accepted"
  :refused   => "refused"
  :withdrawn => "withdrawn"
  :replaced  => "replaced"
  :timed_out => "timed out"
  :not_sent  => "not sent"
}

fn fault_text(fault: Fault) -> Text {
  match fault {
    :crashed => "the encoder crashed"
    :garbled => "the encoder garbled it"
    :no_answer => "the encoder didn't answer"
    :raised(message) => "the encoder raised {message}"
  }
}

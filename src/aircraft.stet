// The simulated aircraft.
import ./flight { Flight }
import ./messages { Clearance, MessageNumber }

pub port Aircraft {
  carry_out(clearance: Clearance)

  // What it's flying now. That's unknown if the scenario has no `aircraft` line.
  flying() readonly -> Flight?
}

// It does as it's told, and remembers what it did.
pub type SimulatedAircraft { carried_out: Set<MessageNumber> = Set(), pub readonly flight: Flight? }

pub fn SimulatedAircraft.new(take start: Flight? = none) -> SimulatedAircraft {
  SimulatedAircraft { flight: start }
}

pub fn SimulatedAircraft.has_carried_out(self, number: MessageNumber) -> Bool {
  @carried_out.has(number)
}

pub SimulatedAircraft is Aircraft {
  fn carry_out(edit self, clearance: Clearance) {
    // Each item that the clearance sets takes its value, and the others keep theirs.
    claim if old @flight is some(earlier) {
      @flight is some(later)
        and later.level == (clearance.changes.level else earlier.level)
        and later.course == (clearance.changes.course else earlier.course)
        and later.speed == (clearance.changes.speed else earlier.speed)
    }

    @carried_out.add(clearance.number)
    if edit @flight is some(flight) { flight.apply(clearance.changes) }
  }

  fn flying(self) -> Flight? { @flight }
}

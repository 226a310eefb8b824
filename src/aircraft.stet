// The simulated aircraft.
import ./messages { Clearance, MessageNumber }

pub port Aircraft {
  carry_out(clearance: Clearance)
}

// It does as it's told, and remembers what it did.
pub type SimulatedAircraft { carried_out: Set<MessageNumber> = Set() }

pub fn SimulatedAircraft.new() -> SimulatedAircraft { SimulatedAircraft {} }

pub fn SimulatedAircraft.has_carried_out(self, number: MessageNumber) -> Bool {
  @carried_out.has(number)
}

pub SimulatedAircraft is Aircraft {
  fn carry_out(edit self, clearance: Clearance) { @carried_out.add(clearance.number) }
}

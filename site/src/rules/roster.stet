// Which gate has each number. Numbers are used again, so a gate is known by its number and its
// serial together. Serials aren't part of a design, and are never shown, saved or shared.
import ./design { Design }
import ./parts { GateNumber }

pub type Serial = Int

// `latest` is at least as high as any serial that this roster, or one that it came from, has held.
pub type Roster {
  pub readonly serials: Map<GateNumber, Serial> = Map(),
  pub readonly latest: Serial = 0,
}
  claim every _, serial in @serials { serial <= @latest }

pub fn Roster.new() -> Roster { Roster {} }

// Returns none if no gate has that number.
pub fn Roster.serial_of(self, number: GateNumber) -> Serial? { @serials.get(number) }

// The same gates, in a roster that knows of the serials that `later` has given out since.
pub fn Roster.seen_from(self, later: Roster) -> Roster {
  Roster { serials: @serials, latest: max(@latest, later.latest) }
}

// The roster after a change to this design. A gate that stays keeps its serial, one that's
// returning gets its own back, and any other is new.
pub fn Roster.changed_to(self, design: Design, returning: Roster) -> Roster {
  claim result.latest > @latest
  claim every number: GateNumber {
    result.serial_of(number)
      == (if design.gates.has(number) {
        some(@serial_of(number) else returning.serial_of(number) else result.latest)
      } else {
        none
      })
  }

  latest = max(@latest, returning.latest) + 1
  var serials = Map<GateNumber, Serial>()
  for number, _ in design.gates {
    serials[number] = @serial_of(number) else returning.serial_of(number) else latest
  }

  Roster { serials, latest }
}

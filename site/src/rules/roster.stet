// Which gate has each number. Numbers are used again, and gates can be renumbered, so a gate is
// known by its serial. Serials aren't part of a design, and are never shown, saved or shared.
import ./design { Design }
import ./parts { GateNumber, max_gates }

pub type Serial = Int

// `latest` is at least as high as any serial that this roster, or one that it came from, has held.
pub type Roster {
  pub readonly serials: Map<GateNumber, Serial> = Map(),
  pub readonly latest: Serial = 0,
}
  claim every _, serial in @serials { serial <= @latest }
  // No gate has two numbers.
  claim every number, serial in @serials {
    every other, it in @serials { other == number or it != serial }
  }

pub fn Roster.new() -> Roster { Roster {} }

// Returns none if no gate has that number.
pub fn Roster.serial_of(self, number: GateNumber) -> Serial? { @serials.get(number) }

// Returns none if that gate isn't here.
pub fn Roster.number_of(self, serial: Serial) -> GateNumber? {
  claim every number: GateNumber { (result == number) == (@serial_of(number) == serial) }

  for number, it in @serials {
    if it == serial { return number }
  }

  none
}

// What `later` calls the gate that has this number here. Returns none if either lacks it.
pub fn Roster.number_in(self, later: Roster, number: GateNumber) -> GateNumber? {
  later.number_of(try @serial_of(number))
}

// Gives this gate that number, unless it has one already or the number is taken.
pub fn Roster.offer(edit self, number: GateNumber, serial: Serial) {
  spec is_free = not old @serials.has(number) and every _, it in old @serials { it != serial }
  claim every other: GateNumber {
    @serial_of(other)
      == (if other == number and is_free { some(serial) } else { old @serial_of(other) })
  }

  if @serials.has(number) or @number_of(serial) is not none { return }
  @latest = max(@latest, serial)
  @serials[number] = serial
}

// The same gates, in a roster that knows of the serials that `later` has given out since.
pub fn Roster.seen_from(self, later: Roster) -> Roster {
  Roster { serials: @serials, latest: max(@latest, later.latest) }
}

// The roster after a change to this design. The gates in `known` have the numbers that it gives
// them. Any other number stays with its gate if it can, and is otherwise a new gate's.
pub fn Roster.changed_to(self, design: Design, known: Roster) -> Roster {
  spec highest = max(@latest, known.latest)
  claim result.latest > @latest
  claim every number: GateNumber {
    result.serial_of(number)
      == (if design.gates.has(number) {
        some(@kept_serial(number, known) else (highest + number))
      } else {
        none
      })
  }

  latest = max(@latest, known.latest)
  var serials = Map<GateNumber, Serial>()
  for number, _ in design.gates {
    invariant every it: GateNumber {
      is_done = design.gates.has(it) and not _rest.has(it)
      serials.get(it)
        == (if is_done { some(@kept_serial(it, known) else (latest + it)) } else { none })
    }

    serials[number] = @kept_serial(number, known) else (latest + number)
  }

  // A new gate's serial is `latest` plus its number, so any of this many may have been given out.
  Roster { serials, latest: latest + max_gates }
}

fn Roster.kept_serial(self, number: GateNumber, known: Roster) -> Serial? {
  claim if known.serials.has(number) {
    result == known.serial_of(number)
  } else if any _, serial in known.serials { serial == @serial_of(number) } {
    result is none
  } else {
    result == @serial_of(number)
  }

  if known.serial_of(number) is some(serial) { return serial }
  if @number_in(known, number) is none { @serial_of(number) } else { none }
}

// The same gates after a renumbering. `order` has each one's old number, from the one that's to be
// gate 1.
pub fn Roster.renumbered(self, order: [GateNumber]) -> Roster {
  proved require every i, was in order { @serials.has(was) and not order[..i].has(was) }
  claim never panics
  claim every i, was in order { result.serial_of(i + 1) == @serial_of(was) }

  proof pigeonhole_in_range(order, number => number, 1, max_gates + 1)
  var serials = Map<GateNumber, Serial>()
  for i, was in order {
    invariant every number: GateNumber {
      serials.get(number) == (if number <= i { @serial_of(order[number - 1]) } else { none })
    }

    serials[i + 1] = @serials[was]
  }

  Roster { serials, latest: @latest }
}

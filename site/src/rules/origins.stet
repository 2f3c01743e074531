// Which gate is which, in a design that doesn't say: a board's original, or what another tab has
// saved. The gates are matched by place, and then by number. For the original, those are the ones
// that each gate had before this tab moved or renumbered it.
import ./design { Design }
import ./machine { Machine }
import ./parts { GateNumber, Place }
import ./roster { Roster, Serial }

pub data Origin { number: GateNumber, place: Place }

// If two gates have the same claim, the earlier one here wins.
pub type Origins = Map<Serial, Origin>

// The gates as they stand.
pub fn of(machine: Machine) -> Origins {
  spec serials = machine.history.roster.serials
  claim every number, serial in serials {
    result.get(serial)?.place == machine.design.gates.get(number)?.place
  }

  claim every serial, origin in result {
    serials.get(origin.number) == serial
      and machine.design.gates.get(origin.number)?.place == origin.place
  }

  var origins = Origins()
  for number, serial in machine.history.roster.serials {
    origins[serial] = Origin { number, place: machine.design.gates[number].place }
  }

  origins
}

// Forgets the gates that have gone. A new one comes from where it stands at `present`.
pub fn kept_for(take origins: Origins, present: Origins) -> Origins {
  // So no move or renumbering changes where a gate came from.
  claim every serial, now in present { result.get(serial) == (old origins.get(serial) else now) }

  origins.retain((serial, _) => present.has(serial))
  for serial, origin in present {
    if not origins.has(serial) { origins[serial] = origin }
  }

  origins
}

// After another tab's edit, which took the gates from `before` to `after`. A place or a number that
// it changed is where that gate now comes from, but doesn't outrank one that it left alone.
pub fn after_other_tab(origins: Origins, before: Origins, after: Origins) -> Origins {
  var stayed = Origins(), arrived = Origins()
  for serial, origin in origins {
    (some(was), some(now)) = (before.get(serial), after.get(serial)) else continue
    number = if now.number == was.number { origin.number } else { now.number }
    if now.place == was.place {
      stayed[serial] = Origin { ..origin, number }
    } else {
      arrived[serial] = Origin { ..now, number }
    }
  }

  for serial, origin in arrived { stayed[serial] = origin }
  kept_for(stayed, after)
}

// Gives the machine a design that may number the gates in another way. It has no record of where
// they came from, so it goes by where they stand.
pub fn refit_by_place(edit machine: Machine, take design: Design) {
  claim machine.design == design and machine.history.snaps == old machine.history.snaps

  // A gate in the very same place is the same gate, on the same side.
  claim every was, before in old machine.design.gates {
    every number, after in design.gates {
      after.place != before.place
        or (machine.serial_of(number) == old machine.serial_of(was)
          and machine.side(number) == old machine.side(was))
    }
  }

  var known = Roster()
  match_places(edit known, design, of(machine))
  prove every was, before in machine.design.gates {
    every number, after in design.gates {
      after.place != before.place or known.serial_of(number) == machine.serial_of(was)
    }
  }

  machine.refit(design, known: known)
}

// The original's numbers for the gates: by the places that they came from, then by the places that
// they're in at `present`, and then by the numbers that they came with.
pub fn recognize(original: Design, origins: Origins, present: Origins) -> Roster {
  claim fills_places(result, original, origins)

  var known = Roster()
  match_places(edit known, original, origins)
  spec placed = known
  match_places(edit known, original, present)
  for serial, origin in origins {
    invariant keeps(placed, known)

    if original.gates.has(origin.number) { known.offer(origin.number, serial) }
  }

  known
}

// Each of the design's places that a gate came from goes to a gate that came from there, wherever
// that is now.
spec fn fills_places(known: Roster, design: Design, origins: Origins) -> Bool {
  every _, origin in origins {
    every number, gate in design.gates {
      gate.place != origin.place
        or (known.serial_of(number) is some(found) and origins.get(found)?.place == origin.place)
    }
  }
}

// Offers each gate the number that the design has at its origin's place.
fn match_places(edit known: Roster, design: Design, origins: Origins) {
  claim keeps(old known, known)
  claim if (old known).serials.is_empty() { fills_places(known, design, origins) }

  for serial, origin in origins {
    invariant keeps(old known, known)
    invariant if (old known).serials.is_empty() {
      every number, found in known.serials {
        design.gates.has(number)
          and origins.get(found)?.place == design.gates.get(number)?.place
          and not _rest.has(found)
      }
    }

    invariant if (old known).serials.is_empty() {
      every done, it in origins {
        every number, gate in design.gates {
          _rest.has(done) or gate.place != it.place or known.serials.has(number)
        }
      }
    }

    if design.number_at(origin.place) is some(number) { known.offer(number, serial) }
  }
}

spec fn keeps(before: Roster, after: Roster) -> Bool {
  every number, serial in before.serials { after.serial_of(number) == serial }
}

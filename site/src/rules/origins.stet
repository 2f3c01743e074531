// Which of the original's gates is which of the board's. An original doesn't say, so they're
// matched by where each gate was, and its number, before this tab moved or renumbered it.
import ./design { Design }
import ./machine { Machine }
import ./parts { GateNumber, Place }
import ./roster { Roster, Serial }

pub data Origin { number: GateNumber, place: Place }

// If two gates have the same claim, the earlier one here wins.
pub type Origins = Map<Serial, Origin>

// The gates as they stand.
pub fn of(machine: Machine) -> Origins {
  var origins = Origins()
  for number, serial in machine.history.roster.serials {
    origins[serial] = Origin { number, place: machine.design.gates[number].place }
  }

  origins
}

// Forgets the gates that have gone. A new one comes from where it stands at `present`.
pub fn kept_for(take origins: Origins, present: Origins) -> Origins {
  // So no move or renumbering changes where a gate came from.
  claim every serial, now in present { result.get(serial) == (old origins.get(serial) else now) }

  origins.retain((serial, _) => present.has(serial))
  for serial, origin in present {
    if not origins.has(serial) { origins[serial] = origin }
  }

  origins
}

// After another tab's edit, which took the gates from `before` to `after`. A place or a number that
// it changed is where that gate now comes from, but doesn't outrank one that it left alone.
pub fn after_other_tab(origins: Origins, before: Origins, after: Origins) -> Origins {
  var stayed = Origins(), arrived = Origins()
  for serial, origin in origins {
    (some(was), some(now)) = (before.get(serial), after.get(serial)) else continue
    number = if now.number == was.number { origin.number } else { now.number }
    if now.place == was.place {
      stayed[serial] = Origin { ..origin, number }
    } else {
      arrived[serial] = Origin { ..now, number }
    }
  }

  for serial, origin in arrived { stayed[serial] = origin }
  kept_for(stayed, after)
}

// The original's numbers for the gates: by the places that they came from, then by the places that
// they're in at `present`, and then by the numbers that they came with.
pub fn recognize(original: Design, origins: Origins, present: Origins) -> Roster {
  claim fills_places(result, original, origins)

  var known = Roster()
  match_places(edit known, original, origins)
  spec placed = known
  match_places(edit known, original, present)
  for serial, origin in origins {
    invariant keeps(placed, known)

    if original.gates.has(origin.number) { known.offer(origin.number, serial) }
  }

  known
}

// Each of the original's places that a gate came from goes to a gate that came from there, wherever
// that is now.
spec fn fills_places(known: Roster, original: Design, origins: Origins) -> Bool {
  every _, origin in origins {
    every number, gate in original.gates {
      gate.place != origin.place
        or (known.serial_of(number) is some(found) and origins.get(found)?.place == origin.place)
    }
  }
}

fn match_places(edit known: Roster, original: Design, origins: Origins) {
  claim keeps(old known, known)
  claim if (old known).serials.is_empty() { fills_places(known, original, origins) }

  for serial, origin in origins {
    invariant keeps(old known, known)
    invariant if (old known).serials.is_empty() {
      every number, found in known.serials {
        original.gates.has(number)
          and origins.get(found)?.place == original.gates.get(number)?.place
          and not _rest.has(found)
      }
    }

    invariant if (old known).serials.is_empty() {
      every done, it in origins {
        every number, gate in original.gates {
          _rest.has(done) or gate.place != it.place or known.serials.has(number)
        }
      }
    }

    if original.number_at(origin.place) is some(number) { known.offer(number, serial) }
  }
}

spec fn keeps(before: Roster, after: Roster) -> Bool {
  every number, serial in before.serials { after.serial_of(number) == serial }
}

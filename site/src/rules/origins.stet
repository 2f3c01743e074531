// Which of the original's gates is which of the board's. An original doesn't say, so they're
// matched by where each gate was, and its number, before this tab moved or renumbered it.
import ./design { Design }
import ./machine { Machine }
import ./parts { GateNumber, Place }
import ./roster { Roster, Serial }

pub data Origin { number: GateNumber, place: Place }

// If two gates have the same claim, the earlier one here wins.
pub type Origins = Map<Serial, Origin>

// The gates as they stand.
pub fn of(machine: Machine) -> Origins {
  var origins = Origins()
  for number, serial in machine.history.roster.serials {
    origins[serial] = Origin { number, place: machine.design.gates[number].place }
  }

  origins
}

// Forgets the gates that have gone. A new one comes from where it stands at `present`.
pub fn kept_for(take origins: Origins, present: Origins) -> Origins {
  origins.retain((serial, _) => present.has(serial))
  for serial, origin in present {
    if not origins.has(serial) { origins[serial] = origin }
  }

  origins
}

// After another tab's edit, which took the gates from `before` to `after`. A place or a number that
// it changed is where that gate now comes from, but doesn't outrank one that it left alone.
pub fn after_other_tab(origins: Origins, before: Origins, after: Origins) -> Origins {
  var stayed = Origins(), arrived = Origins()
  for serial, origin in origins {
    (some(was), some(now)) = (before.get(serial), after.get(serial)) else continue
    number = if now.number == was.number { origin.number } else { now.number }
    if now.place == was.place {
      stayed[serial] = Origin { ..origin, number }
    } else {
      arrived[serial] = Origin { ..now, number }
    }
  }

  for serial, origin in arrived { stayed[serial] = origin }
  kept_for(stayed, after)
}

// The original's numbers for the gates: by the places that they came from, then by the places that
// they're in at `present`, and then by the numbers that they came with.
pub fn recognize(original: Design, origins: Origins, present: Origins) -> Roster {
  var known = Roster()
  match_places(edit known, original, origins)
  match_places(edit known, original, present)
  for serial, origin in origins {
    if original.gates.has(origin.number) { known.offer(origin.number, serial) }
  }

  known
}

fn match_places(edit known: Roster, original: Design, origins: Origins) {
  for serial, origin in origins {
    if original.number_at(origin.place) is some(number) { known.offer(number, serial) }
  }
}

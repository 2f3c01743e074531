// Says which gates an edit has stiffened, so that they could carry their springs.
import widgets/toasts
import ./bench
import ./workshop

// Commits a change that may have stiffened gates as a side effect, and says so if it did.
pub fn report_and_commit() {
  var stiffened = List<Text>()
  for number, gate in bench.machine.design.gates {
    if gate.stiffness > (workshop.committed.gates.get(number)?.stiffness else gate.stiffness) {
      stiffened.push("{number}")
    }
  }

  if stiffened.size == 1 {
    toasts.show("Gate {stiffened[0]} was stiffened to carry its springs.")
  }

  if stiffened.size > 1 {
    toasts.show("Gates {stiffened.join(" and ")} were stiffened to carry their springs.")
  }

  workshop.commit()
}

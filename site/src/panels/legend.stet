// Explains the marks on the board, while nothing is selected.
import ../picture/pieces { GatePicture, SpringPicture }
import ../picture/shapes { Point }
import ../rules/parts { Ends, Gate, Place, Spring }

const sample_gate = Gate { place: Place { x: 100, y: 100 } }

pub view Legend() {
  <header><h2>"How it works"</h2></header>
  <ul>
    <li>
      <svg viewBox="-36 -44 66 86" aria-hidden="true">
        <GatePicture number={1} gate={sample_gate} side={:left} bend={-1.0} glow={0.0}/>
      </svg>
      <p>
        "A "
        <b>"gate"</b>
        " snaps when its springs and your hand together push harder than the threshold on its bead. The arrows at its foot show the side that it prefers."
      </p>
    </li>
    <li>
      <Sample is_crossed={false}/>
      <p>"A " <b>"spring"</b> " lights up and pushes while its gates are on different sides."</p>
    </li>
    <li>
      <Sample is_crossed={true}/>
      <p>"A " <b>"crossed spring"</b> " pushes while they're on the same side."</p>
    </li>
  </ul>
}

view Sample(is_crossed: Bool) {
  <svg viewBox="-33 -26 66 38" aria-hidden="true">
    <SpringPicture
      spring={Spring { ends: Ends { low: 1, high: 2 }, is_crossed }}
      from={Point { x: -32.0, y: 0.0 }}
      to={Point { x: 32.0, y: 0.0 }}
      turns={7}
      is_strained={true}
    />
  </svg>
}

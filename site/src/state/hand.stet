// The moves of the hand that take time. There's only one hand, so each move ends the one before it.
import ../rules/parts { GateNumber }
import ./bench

pub type Move = poke(GateNumber)

pub action perform(move: Move) {
  restart if running

  match move {
    :poke(number) => {
      bench.poke(number)

      // The finger stays long enough for the gate's neighbors to answer.
      await sleep(bench.beat_time * 5 / 2)
    }
  }

  bench.put_hand(:off)
}

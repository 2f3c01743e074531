// The machine that's on the bench.
import ../rules/machine { Machine }
import ../scenes/toys

pub var machine = Machine(toys.fifty())

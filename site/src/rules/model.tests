// A slow model of a board in play, written from README.md's rules. The machine and the page are
// both checked against it, so it's kept apart from their code on purpose.
import ./design { Design, ends_of }
import ./forces { Hand, Push }
import ./history { Snap }
import ./numbering { modeled_order }
import ./parts { GateNumber, Spring }

// For each gate, where its own snaps are in the history.
pub type OwnSnaps = Map<GateNumber, List<Int>>

// What can be seen of a board. The gates on the right are in order.
pub data Photo { design: Design, hand: Hand, right: List<GateNumber> }

// Each gate carries its own snaps, and takes them with it when it leaves the board. A photo is
// taken just after each snap. `listed` has the number that each snap's row shows.
pub data Model {
  design: Design,
  hand: Hand = :off,
  own: OwnSnaps = Map(),
  snaps: List<Snap> = [],
  listed: List<GateNumber> = [],
  photos: List<Photo> = [],
  stops: List<Int> = [0],
}

// Call this whenever the board may have come to rest.
pub fn Model.watch_for_stop(edit self) {
  is_still = @hand == :off and @design.gates.all((number, _) => @excess(number) <= 0)
  if is_still and @stops.last() != @snaps.size { @stops.push(@snaps.size) }
}

pub fn forget_after(edit own: OwnSnaps, stop: Int) {
  for number in own.keys() { own[number].retain(place => place < stop) }
}

pub fn Model.go_back(edit self, stop: Int) {
  while @snaps.size > stop {
    if @stops.last() == @snaps.size { _ = @stops.pop() }
    _ = @snaps.pop()
    _ = @listed.pop()
    _ = @photos.pop()
  }

  forget_after(edit @own, stop)
  @hand = :off
}

pub fn Model.photo(self) -> Photo {
  right = @design.gates.keys().filter(number => @is_right(number))
  Photo { design: @design, hand: @hand, right: right.sorted() }
}

pub fn Model.photo_at(self, snap: Int) -> Photo {
  if snap > 0 { return @photos[snap - 1] }
  Photo { design: @photos[0].design, hand: :off, right: [] }
}

pub fn Model.is_right(self, number: GateNumber) -> Bool { (@own.get(number)?.size else 0) % 2 == 1 }

// Whether the snap at this place in the history belongs to no gate that's on the board.
pub fn Model.is_removed(self, place: Int) -> Bool { not @own.any((_, places) => places.has(place)) }

// Returns the gates that went, for an Undo or a Redo to bring back.
pub fn Model.rebuild(edit self, design: Design, returning: OwnSnaps = Map()) -> ignorable OwnSnaps {
  var gone = copy @own
  gone.retain((number, _) => not design.gates.has(number))
  @own.retain((number, _) => design.gates.has(number))
  for number, places in returning { @own[number] = places }
  staying = @design.gates.keys().filter(number => design.gates.has(number))
  if @hand is :on_gate(held, _) and not staying.has(held) { @hand = :off }
  @design = design
  gone
}

// For each gate's number, the one that it's to have.
pub type NewNumbers = Map<GateNumber, GateNumber>

pub fn Model.numbers_from(self, first: GateNumber) -> NewNumbers {
  var numbers = NewNumbers()
  for i, was in modeled_order(@design, first) { numbers[was] = i + 1 }
  numbers
}

// Draws the board again. Returns the numbers that would take this back.
pub fn Model.renumber(edit self, numbers: NewNumbers) -> ignorable NewNumbers {
  var design = Design(), own = OwnSnaps(), back = NewNumbers()
  for was, number in numbers {
    design.add_gate_as(number, @design.gates[was])
    own[number] = @own.get(was) else []
    for place in own[number] { @listed[place] = number }
    back[number] = was
  }

  for spring in @design.springs {
    design.join(Spring {
      ..spring,
      ends: ends_of(numbers[spring.ends.low], numbers[spring.ends.high]),
    })
  }

  if @hand is :on_gate(held, push) {
    @hand = if numbers.has(held) { :on_gate(numbers[held], push) } else { :off }
  }

  @design = design
  @own = own
  back
}

// The snap that this gate would make next. The model has no use for serials.
fn Model.next_snap(self, number: GateNumber) -> Snap? {
  gate = try @design.gates.get(number)
  is_right = @is_right(number)
  (rightward, is_poke) = match @hand {
    :on_frame(amount) => (Int(amount), false)
    :on_gate(held, amount) if held == number => (Int(amount), true)
    else => (0, false)
  }

  var springs = 0
  for spring in @design.springs {
    if spring.ends.low != number and spring.ends.high != number { continue }
    wants_right = @is_right(spring.ends.low + spring.ends.high - number) != spring.is_crossed
    if wants_right != is_right { springs += spring.strength }
  }

  Snap {
    gate: number,
    serial: 0,
    to: if is_right { :left } else { :right },
    springs,
    hand: if is_right { -rightward } else { rightward },
    threshold: gate.stiffness + max(if is_right { gate.lean } else { -gate.lean }, 0),
    is_poke,
  }
}

fn Model.excess(self, number: GateNumber) -> Int {
  snap = @next_snap(number) else return 0
  snap.springs + snap.hand - snap.threshold
}

fn Model.try_snap(edit self, number: GateNumber) {
  snap = @next_snap(number) else return
  if @excess(number) <= 0 { return }
  @own.get_or_insert(number, []).push(@snaps.size)
  @snaps.push(snap)
  @listed.push(number)
  @photos.push(@photo())
}

pub fn Model.beat(edit self) {
  var due = List<(Int, GateNumber)>()
  for number, _ in @design.gates { due.push((-@excess(number), number)) }
  for (shortfall, number) in due.sorted() {
    if shortfall < 0 { @try_snap(number) }
  }
}

pub fn Model.press(edit self, number: GateNumber, push: Push) {
  @hand = :on_gate(number, push)
  @try_snap(number)
}

// Presses harder and harder, until the gate gives.
pub fn Model.poke(edit self, number: GateNumber) {
  if not @design.gates.has(number) { return }
  was_right = @is_right(number)
  for push in 1..=25 {
    if @is_right(number) == was_right {
      @press(number, if was_right { -push } else { push })
    }
  }
}

// A tap from rest. The finger is still down afterward.
pub fn Model.tap(edit self, number: GateNumber) {
  @poke(number)
  for _ in 0..2 { @beat() }
}

// Brings the model to rest. Returns how many beats that takes, with a last one in which nothing
// snaps.
pub fn Model.play_out(edit self) -> Int {
  for beats in 1..=200 {
    count = @snaps.size
    @beat()
    if @snaps.size == count { return beats }
  }

  panic("the model never came to rest")
}

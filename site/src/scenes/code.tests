import ../rules/design { Edit, apply, loose_gates }
import ./scene { Scene }

// Links that people have sent, and boards that they've saved, depend on this format.
test "a code means what it always has" {
  design = read("2.100.200.5.-3_7.300.60.3.6~2.7.6.1") else panic("it wasn't read")
  expect design.gates.get(2) == Gate { place: Place { x: 100, y: 200 }, stiffness: 5, lean: -3 }
  expect design.springs
    == [Spring { ends: Ends { low: 2, high: 7 }, strength: 6, is_crossed: true }]
}

test "any design reads back the same" (changes: List<Edit>) {
  var design = loose_gates(4)
  for change in changes { apply(edit design, change) }
  expect read(write(design)) == design
}

expect Scene.all.all(scene => read(write(scene.original())) == scene.original())

test "a damaged code is refused" {
  code = each(
    "",
    "1.100.100.3.6",
    "1.100.100.3~",
    "65.100.100.3.6~",
    "1.9999.100.3.6~",
    "1.100.100.0.6~",
    "1.100.100.3.13~",
    "1.100.100.3.6_1.300.100.3.6~",
    "1.100.100.3.6_2.110.100.3.6~",
    "1.100.100.3.6~1.2.4.0",
    "1.100.100.3.6~1.1.4.0",
    "1.100.100.3.6_2.300.100.3.6~1.2.9.0",
    "1.100.100.3.6_2.300.100.3.6~1.2.4.2",
  )
  expect read(code) is none
}

test "no numbers make the reader panic" (gates: List<(Int, Int, Int, Int, Int)>, rest: Text) {
  _ = read(gates.map(it => "{it.0}.{it.1}.{it.2}.{it.3}.{it.4}").join("_") + "~" + rest)
}

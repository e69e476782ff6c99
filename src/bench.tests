const small = Rules { bits: 3, checks: 2, max_wires: 2 }

test "the cursor wraps around" {
  var bench = Bench.new(small)
  bench.move(:up)
  bench.move(:left)
  expect bench.cursor == Slot { check: 1, bit: 2 }

  bench.move(:down)
  bench.move(:right)
  expect bench.cursor == Slot { check: 0, bit: 0 }
}

test "a bit that the table doesn't have is ignored" {
  var bench = Bench.new(small)
  bench.toggle_bit(3)
  expect bench == Bench.new(small)
}

test "a refused wire is explained until the next move, and isn't a step to undo" {
  var bench = Bench.new(small)
  for bit in 0..3 { bench.toggle_bit(bit) }
  expect bench.refusal == :out_of_wire and bench.design == Design.from_picture(small, "xx.")

  bench.move(:down)
  expect bench.refusal is none

  bench.undo()
  expect bench.design == Design.from_picture(small, "x..")
}

test "clearing twice is one step to undo, and undoing stops at the start" {
  var bench = Bench.new(small)
  bench.toggle()
  bench.clear()
  bench.clear()
  expect bench.design.wire_count() == 0

  bench.undo()
  expect bench.design == Design.from_picture(small, "x..")

  bench.undo()
  bench.undo()
  expect bench == Bench.new(small)
}

test "a mission is won by submitting a winning design, and stays won" {
  var bench = Bench.new(Rules { bits: 1, checks: 1 })
  bench.submit()
  bench.toggle()
  expect bench.winner is none

  bench.submit()
  bench.clear()
  bench.submit()
  expect bench.winner is some(winner) and winner.wire_count() == 1
}

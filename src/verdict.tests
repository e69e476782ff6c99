import ./rules { Rules, Slot }

const singles = Rules { bits: 3, checks: 2 }
const failing = Rules { bits: 3, checks: 3, has_failing_checks: true }
const doubles = Rules { bits: 3, checks: 3, has_double_flips: true }

fn outcome(rules: Rules, picture: Str) -> Text {
  match first_flaw(Design.from_picture(rules, picture)) {
    none => "wins"
    some(:missed(fault)) => "{fault.label()} is missed"
    some(:alike(first, second)) => "{first.label()} is like {second.label()}"
  }
}

test outcome {
  singles, "... ..."     => "1 is missed"
  singles, "x.. .x."     => "3 is missed"
  singles, "x.x .x."     => "1 is like 3"
  singles, "x.x .xx"     => "wins"
  failing, "x.. .x. ..x" => "1 is like A"
  failing, "xx. x.x .xx" => "wins"
  doubles, "xx. x.x .xx" => "1 is like 2+3"
  doubles, "x.. .x. ..x" => "wins"
}

// The spec's words, with plain lists of numbers. Cells from `rules.bits` on are the check bits.
fn model_wins(rules: Rules, wires: [(Int, Int)]) -> Bool {
  cell_count = rules.bits + if rules.has_failing_checks { rules.checks } else { 0 }
  var faults = List<List<Int>>(), seen = Set<List<Int>>()
  for cell in 0..cell_count {
    faults.push([cell])
    if rules.has_double_flips and cell > 0 { faults.push([cell - 1, cell]) }
  }

  for flipped in faults {
    var sounding = List<Int>()
    for check in 0..rules.checks {
      watched = flipped.count(cell => wires.has((check, cell)) or cell == rules.bits + check)
      if watched % 2 == 1 { sounding.push(check) }
    }

    if sounding.is_empty() or seen.has(sounding) { return false }
    _ = seen.add(sounding)
  }

  true
}

test "every table of 3 bits and 4 checks gets the same verdict from a plain model" {
  rules = Rules {
    bits: 3,
    checks: 4,
    has_failing_checks: each(false, true),
    has_double_flips: each(false, true),
  }

  var winners = 0
  for layout in 0..1 << 12 {
    var design = Design.new(rules), wires = List<(Int, Int)>()
    for at in 0..12 {
      if (layout >> at) % 2 == 0 { continue }
      design.toggle(Slot { check: at / 3, bit: at % 3 })
      wires.push((at / 3, at % 3))
    }

    expect (first_flaw(design) is none) == model_wins(rules, wires)
    if first_flaw(design) is none { winners += 1 }
  }

  expect winners > 0
}

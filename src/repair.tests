import ./rules { Rules }

const hamming_rules = Rules { bits: 4, checks: 3, has_failing_checks: true }

test "a word is stored with the parity of each check" {
  design = Design.from_picture(hamming_rules, "xx.x x.xx .xxx")
  expect store(design, 0b0000) == 0b000_0000_0000
  expect store(design, 0b0001) == 0b011_0000_0001
  expect store(design, 0b1111) == 0b111_0000_1111
}

test "a missed flip stays, and one that looks like another is made worse" {
  design = Design.from_picture(Rules { bits: 3, checks: 2 }, "xx. ...")
  expect repair(design, 0b100) == 0b100
  expect diagnose(design, 0b010) == :single(:data_bit(0))
  expect repair(design, 0b010) == 0b011
}

test "alarms that no listed fault explains change nothing" {
  design = Design.from_picture(Rules { bits: 2, checks: 2 }, "x. .x")
  expect diagnose(design, 0b11) is none and repair(design, 0b11) == 0b11
}

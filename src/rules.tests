fn listed(rules: Rules) -> Text { rules.faults().map(fault => fault.label()).join(" ") }

test listed {
  Rules { bits: 3, checks: 2 }                           => "1 2 3"
  Rules { bits: 3, checks: 2, has_failing_checks: true } => "1 2 3 A B"
  Rules { bits: 3, checks: 2, has_double_flips: true }   => "1 2 3 1+2 2+3"
  Rules { bits: 1, checks: 1, has_double_flips: true }   => "1"
}

test "the last data bit is the neighbor of the first check bit" {
  rules = Rules { bits: 8, checks: 5, has_failing_checks: true, has_double_flips: true }
  expect listed(rules)
    == "1 2 3 4 5 6 7 8 A B C D E 1+2 2+3 3+4 4+5 5+6 6+7 7+8 8+A A+B B+C C+D D+E"
}

test "every listed fault flips something, and no two flip the same cells" {
  rules = Rules {
    bits: BitCount(each(1..=max_bits)),
    checks: CheckCount(each(1..=max_checks)),
    has_failing_checks: each(false, true),
    has_double_flips: each(false, true),
  }

  patterns = rules.faults().map(fault => fault.flips())
  expect not patterns.has(0) and Set.of(patterns).size == patterns.size
}

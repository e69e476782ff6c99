import random
import ./missions { missions }
import ./support/model { Advice }
import ./support/tables { model_of }

fn expect_agreement(design: Design) {
  advice = best_route(design).map(route => Advice {
    count: route.changes,
    is_addition: route.is_addition,
    bit: route.bit,
    check: route.check,
  })

  expect advice == model_of(design).advice()
}

// Toggles this many wires at random, apart from those that are refused.
fn scrambled(take design: Design, toggles: Int, seed: u64) -> Design {
  var rng = random.new(seed)
  for _ in 0..toggles {
    slot = Slot { check: rng.below(design.rules.checks), bit: rng.below(design.rules.bits) }
    design.toggle(slot) catch _ {}
  }

  design
}

test "every table of missions 1 and 3 gets the plain model's advice" {
  rules = missions[each(0, 2)].rules
  for layout in 0..1 << (rules.bits * rules.checks) {
    var design = Design.new(rules)
    for at in 0..rules.bits * rules.checks {
      if (layout >> at) % 2 == 0 { continue }
      design.toggle(Slot { check: at / rules.bits, bit: at % rules.bits })
    }

    expect_agreement(design)
  }
}

test "in every mission, a table near a winner gets the plain model's advice" {
  mission = missions[each(0..missions.size)]
  for seed in 0..20 {
    expect_agreement(scrambled(mission.solution(), 1 + seed % 4, u64(seed)))
  }
}

test "a small table under any terms gets the plain model's advice, or none if it can't be won" {
  rules = Rules {
    bits: each(1, 3),
    checks: each(2, 4),
    has_failing_checks: each(false, true),
    has_double_flips: each(false, true),
    max_wires: each(none, 3, 6),
    max_wires_per_check: each(none, 1, 2),
  }

  for toggles in 0..8 {
    expect_agreement(scrambled(Design.new(rules), toggles, u64(toggles)))
  }
}

test "in every mission, following the routes from afar wins in just the first count" {
  rules = missions[each(0..missions.size)].rules
  var design = scrambled(Design.new(rules), each(0, 9, 60), 1)
  count = best_route(design)?.changes else panic("every mission can be won")
  for left in reverse 1..=count {
    expect verdict.first_flaw(design) is not none
    route = best_route(design) else panic("every mission can be won")
    expect route.changes == left and design.toggle(route.slot()) succeeds
  }

  expect verdict.first_flaw(design) is none
}

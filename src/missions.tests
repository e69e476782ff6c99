test "each known solution fits its table and its limits, and wins" {
  mission = missions[each(0..missions.size)]
  rules = mission.rules
  rows = mission.solution_picture.words().list()
  expect rows.size == rules.checks and rows.all(row => row.size == rules.bits)
  if rules.max_wires is some(limit) { expect mission.solution_picture.count("x") <= limit }
  if rules.max_wires_per_check is some(limit) { expect rows.all(row => row.count("x") <= limit) }
  expect verdict.first_flaw(mission.solution()) is none
}

test "no mission is won by an empty table" {
  expect missions.all(mission => verdict.first_flaw(Design.new(mission.rules)) is some(:missed(_)))
}

test "the missions list as many faults as their briefings imply" {
  expect missions.map(mission => mission.rules.faults().size) == [3, 7, 7, 8, 12, 9, 11, 13, 19, 25]
}

test alarm_names {
  0b00000 => "no alarm"
  0b00010 => "alarm B"
  0b00101 => "alarms A and C"
  0b11001 => "alarms A, D and E"
}

test "a flaw names its faults, and the alarms that they share" {
  design = Design.from_picture(Rules { bits: 3, checks: 2 }, "xx. .x.")
  expect explain_flaw(design, :missed(:single(:data_bit(2))))
    == "Missed: a flip of bit 3 sounds no alarm."
  expect explain_flaw(design, :alike(:single(:check_bit(1)), :double(:data_bit(0), :data_bit(1))))
    == "Alike: a flip of check bit B and the double flip 1+2 both sound alarm B."
}

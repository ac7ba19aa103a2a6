test "a cartridge is low at 10%, or three days more than a delivery takes" {
  expect needs_spare(10, none, 5, false) and not needs_spare(11, none, 5, false)
  expect needs_spare(90, 8, 5, false) and not needs_spare(90, 9, 5, false)
}

test "it stays low until it's twice as far from both limits" {
  expect needs_spare(20, none, 5, true) and not needs_spare(21, none, 5, true)
  expect needs_spare(90, 16, 5, true) and not needs_spare(90, 17, 5, true)
}

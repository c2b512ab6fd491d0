test "the chance is Elo's curve, to the nearest percent" {
  for lead in -1000..=1000 {
    exact = 100.0 / (1.0 + 10.0.pow(F64(-lead) / 400.0))
    expect chance(1500 + lead, 1500) == exact.round().to_int_clamped(1, 99)
  }
}

test "an upset moves a rating further than an expected result does" {
  expect (change(50, true), change(50, false)) == (16, -16)
  expect (change(15, true), change(15, false)) == (27, -5)
  expect (change(70, true), change(70, false)) == (10, -22)
}

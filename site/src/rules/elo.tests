test "the chance is Elo's curve to two millionths, from 1% to 99%, between whole points too" {
  for tenths in -10_000..=10_000 {
    exact = (1.0 / (1.0 + 10.0.pow(F64(-tenths) / 4000.0))).clamp(0.01, 0.99)
    expect (F64(chance(1500 + Points.units(tenths * 100_000), 1500)) - exact).abs() <= 0.000002
  }
}

test "an upset moves a rating further than an expected result does" {
  expect change(0.5, true) == 16 and change(0.5, false) == -16
  expect change(0.15, true) == 27.2 and change(0.15, false) == -4.8
  expect change(0.7, true) == 9.6 and change(0.7, false) == -22.4
}

test "a heavier reading counts for more" {
  var mean = Mean.new()
  expect mean.value().is_nan()
  mean.add(-10.0, 0.75)
  expect mean.value() == -10.0
  mean.add(30.0, 0.25)
  expect mean.value() == 0.0
}

test "the largest readings don't overflow, and the faintest weight still counts" {
  weight = each(1.0, 1e-64)
  var mean = Mean.new()
  for sign in [1.0, 1.0, 1.0, -1.0] { mean.add(F32(sign) * F32.max_value(), weight) }
  expect mean.value() == F32.max_value() / 2.0
}

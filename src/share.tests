test "the share goes by weight, and not by the number of pixels" {
  var share = Share.new()
  share.add(is_cloudy: true, weight: 0.75)
  expect share.value() == 1.0
  for _ in 0..2 { share.add(is_cloudy: false, weight: 0.125) }
  expect share.value() == 0.75
}

test "pixels that are all faint still share the cell" {
  var share = Share.new()
  share.add(is_cloudy: false, weight: 1e-64)
  expect share.value() == 0.0
  share.add(is_cloudy: true, weight: 1e-64)
  expect share.value() == 0.5
}

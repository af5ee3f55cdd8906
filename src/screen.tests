test "any bytes may be listed, in any order and with repeats" (values: List<u8>) {
  screen = Screen.new(CloudScreen { layer: 0, values })
  for value in 0..256 { expect screen.lists(u8(value)) == values.has(u8(value)) }
}

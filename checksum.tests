test "the standard's check value" {
  expect extended(initial, "123456789") == 0x29b1
  expect extended(extended(initial, "1234"), "56789") == 0x29b1
}

test "a byte at once agrees with a bit at a time" (checksum: u16, byte: u8) {
  var plain = checksum ^ (u16(byte) << 8)
  for _ in 0..8 {
    plain = if plain >= 0x8000 { (plain <<% 1) ^ 0x1021 } else { plain << 1 }
  }

  expect with_byte(checksum, byte) == plain
}

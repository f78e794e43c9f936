fn bit(number: U128, at: Int) -> u32 { u32(number.shr(at).low & 1) }

test "a key is the first bits that differ" (high: u64, low: u64, skip: u8, number: U128, most: u8) {
  differing = U128 { high: high | (1 << 63), low }.shr(skip % 128)
  key = BitKey<4>.new(differing, 1 + most % 32)
  expect 1 <= key.bits <= 1 + most % 32

  var expected: u32 = 0, taken = 0
  for at in reverse 0..128 {
    if bit(differing, at) == 0 or taken == key.bits { continue }
    expected = 2 * expected + bit(number, at)
    taken += 1
  }

  expect taken == key.bits and key.of(number) == expected
}

// These are the bits that differ among the digits of "SKU-00000000".
expect BitKey<6>.new(U128 { high: 0x0f0f_0f0f, low: 0x0f0f_0f0f << 32 }, 24).bits == 24

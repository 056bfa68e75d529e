// Multiplies as polynomials, and then takes the remainder by long division.
fn long_product(a: Int, b: Int) -> u8 {
  var product = 0
  for bit in 0..8 { product ^= (a * ((b >> bit) & 1)) << bit }
  for bit in reverse 8..15 { product ^= (0x11d * ((product >> bit) & 1)) << (bit - 8) }
  u8(product)
}

test "every product is added, and bytes past the end are left alone" {
  bytes = List.filled_by(256, byte => u8(byte))
  for factor in bytes {
    var sum = List.filled(257, u8(0x5a))
    add_multiple(edit sum, factor, bytes)
    expect sum == bytes.map(byte => long_product(factor, byte) ^ 0x5a) + [0x5a]
  }
}

test "every byte but zero has an inverse" {
  for a in 1..256 { expect long_product(a, inverse(u8(a))) == 1 }
}

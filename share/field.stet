// Arithmetic on bytes in GF(256), the field whose polynomial is x^8 + x^4 + x^3 + x^2 + 1. Adding
// and subtracting are both exclusive or.

// For each factor, its products with every low half of a byte, and with every high half. Tables of
// 16 are small enough to be read by one vector instruction.
const low_products = List.filled_by(256, factor => products(u8(factor), shift: 0))
const high_products = List.filled_by(256, factor => products(u8(factor), shift: 4))

// Zero has no inverse, so this begins with that of 1.
const inverses = List.filled_by(255, at => find_inverse(u8(at + 1)))

fn multiply(a: u8, b: u8) -> u8 {
  var product = u8(0), doubled = a
  for bit in 0..8 {
    if ((b >> bit) & 1) == 1 { product ^= doubled }
    doubled = (doubled <<% 1) ^ (if doubled >= 0x80 { 0x1d } else { 0 })
  }

  product
}

fn products(factor: u8, shift: Int) -> [u8; 16] {
  var row = [u8(0); 16]
  for half in 0..16 { row[half] = multiply(factor, u8(half << shift)) }
  row
}

fn find_inverse(a: u8) -> u8 {
  for b in 1..256 {
    if multiply(a, u8(b)) == 1 { return u8(b) }
  }

  panic("only zero has no inverse")
}

pub fn inverse(a: u8) -> u8 {
  require a != 0

  inverses[a - 1]
}

// Adds `factor` times each of `bytes` to the byte in the same place in `sum`.
pub simd fn add_multiple(edit sum: [u8], factor: u8, bytes: [u8]) {
  require bytes.size <= sum.size

  low = low_products[factor]
  high = high_products[factor]
  for at, byte in bytes { sum[at] ^= low[byte & 15] ^ high[byte >> 4] }
}

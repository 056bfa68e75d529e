// Random bytes that stand in for a movie, in the tests and in the scripts.
import random

// The same size and seed always give the same bytes, and another size or seed gives other ones.
pub fn noise(size: Size, seed: u32 = 0) -> List<u8> {
  var rng = random.new((u64(seed) << 32) ^ u64(size))
  List.filled_by(size, _ => u8(rng.below(256)))
}

// Each step from a serial number to its key can be undone, so no two have the same key. And no
// draw scales a part by zero.
part of variation

proof fn states_differ(seed: u64, serial: Int, other: Int) {
  require 0 <= serial < other < 1 << 64
  claim state_of(seed, serial) != state_of(seed, other)

  prove state_of(seed, serial) -% scramble(seed) == u64(serial) *% golden_step
  prove state_of(seed, other) -% scramble(seed) == u64(other) *% golden_step

  products_can_be_undone(u64(serial))
}

proof fn scrambles_differ(first: u64, second: u64) {
  require first != second
  claim scramble(first) != scramble(second)

  scramble_can_be_undone(first)
  scramble_can_be_undone(second)
}

spec fn unscramble(bits: u64) -> u64 {
  twice = (bits ^ (bits >> 31) ^ (bits >> 62)) *% 0x319642b2d24d8ec3
  once = (twice ^ (twice >> 27) ^ (twice >> 54)) *% 0x96de1b173f119089
  once ^ (once >> 30) ^ (once >> 60)
}

proof fn scramble_can_be_undone(bits: u64) {
  claim unscramble(scramble(bits)) == bits

  once = (bits ^ (bits >> 30)) *% 0xbf58476d1ce4e5b9
  twice = (once ^ (once >> 27)) *% 0x94d049bb133111eb
  products_can_be_undone(bits ^ (bits >> 30))
  shifts_can_be_undone(once)
  products_can_be_undone(once ^ (once >> 27))
  shifts_can_be_undone(twice)
}

proof fn shifts_can_be_undone(bits: u64) {
  spec by_27 = bits ^ (bits >> 27)
  spec by_30 = bits ^ (bits >> 30)
  spec by_31 = bits ^ (bits >> 31)
  claim (by_27 ^ (by_27 >> 27) ^ (by_27 >> 54)) == bits
  claim (by_30 ^ (by_30 >> 30) ^ (by_30 >> 60)) == bits
  claim (by_31 ^ (by_31 >> 31) ^ (by_31 >> 62)) == bits
}

// Each multiplier is odd, so it has an inverse.
proof fn products_can_be_undone(bits: u64) {
  claim bits *% golden_step *% 0xf1de83e19937733d == bits
  claim bits *% 0xbf58476d1ce4e5b9 *% 0x96de1b173f119089 == bits
  claim bits *% 0x94d049bb133111eb *% 0x319642b2d24d8ec3 == bits

  inverse_undoes(bits, golden_step, 0xf1de83e19937733d)
  inverse_undoes(bits, 0xbf58476d1ce4e5b9, 0x96de1b173f119089)
  inverse_undoes(bits, 0x94d049bb133111eb, 0x319642b2d24d8ec3)
}

proof fn inverse_undoes(bits: u64, factor: u64, inverse: u64) {
  require factor * inverse % (1 << 64) == 1
  claim bits *% factor *% inverse == bits
}

proof fn factor_is_positive(share: F64, bits: u64) {
  require share.abs() < 1.0
  claim 1.0 + share * signed_unit(bits) > 0.0

  pattern = 0x4000000000000000 | ((bits >> 32) << 20)
  prove 2.0 <= F64.from_bits(pattern) <= 4.0
  product_is_small(share, signed_unit(bits))
}

proof fn product_is_small(share: F64, unit: F64) {
  require share.abs() < 1.0, unit.abs() <= 1.0
  claim share * unit > -1.0

  prove share.abs() <= 0.9999999999999999  // This is the last float below 1.
}

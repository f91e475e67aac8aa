// The random values of each copy's parts.
//
// A value is a hash of the seed, the copy's serial number and the part's position. So a copy is the
// same in any lane, on any core and at any temperature, and a change of grade only scales its
// error.
part proofs/variation

import ../design/design { Design, GradeId }

// The copies with serial numbers from `first` up to, but not including, `first + size`.
pub data Lot { seed: u64, first: Size, size: Size }

// The lot of the same size that follows this one.
pub fn Lot.next(self) -> Lot { Lot { ..self, first: @first + @size } }

// Splits the lot into pieces that are small enough to stay in a core's cache. A huge lot gets
// larger pieces instead of more, so that their results fit in memory.
pub fn Lot.pieces(self) -> List<Lot> {
  claim result.sum(piece => piece.size) == @size

  // Each piece starts where those before it end.
  claim every index, piece in result {
    piece.seed == @seed and piece.first == @first + result[..index].sum(earlier => earlier.size)
  }

  full_size = max(1024, @size / 16_384)
  var pieces = List<Lot>(), done: Size = 0
  while done < @size {
    size = min(full_size, @size - done)
    pieces.push(Lot { seed: @seed, first: @first + done, size })
    done += size
  }

  pieces
}

// All that's random about one copy. Within a seed, no two serial numbers have the same one.
pub type CopyKey = u64

pub spec fn Lot.copies(self) -> [CopyKey] {
  opaque

  claim result.size == @size
  claim every position in 0..@size { result[position] == key_of(@seed, @first + position) }

  range_list(@first, @first + @size).map(serial => key_of(@seed, serial))
}

pub spec fn key_of(seed: u64, serial: Int) -> CopyKey { scramble(state_of(seed, serial)) }

spec fn state_of(seed: u64, serial: Int) -> u64 {
  u64((scramble(seed) + serial * golden_step).floor_mod(1 << 64))
}

// So a fresh lot has none of the copies that the search saw.
pub proof fn keys_differ(seed: u64, serial: Int, other: Int) {
  require 0 <= serial < other < 1 << 64
  claim key_of(seed, serial) != key_of(seed, other)

  states_differ(seed, serial, other)
  scrambles_differ(state_of(seed, serial), state_of(seed, other))
}

pub simd fn Lot.keys(self) -> List<CopyKey> {
  claim result.size == @size
  claim every position in 0..@size { result[position] == key_of(@seed, @first + position) }

  // Rows of eight get the instructions of AVX-512, which alone has a 64-bit multiplication.
  var keys = List.filled(@size.round_up(8), CopyKey(0)), states = [u64(0); 8]
  for k in 0..8 { states[k] = @state(k) }
  for first in 0..@size by 8 {
    invariant every k in 0..8 { states[k] == state_of(@seed, @first + first + k) }
    invariant every position in 0..first { keys[position] == key_of(@seed, @first + position) }

    edit row = keys[first..first + 8]
    for k in 0..8 { row[k] = scramble(states[k]) }
    for k in 0..8 { states[k] = states[k] +% 8 *% golden_step }
  }

  keys.truncate(@size)
  keys
}

pub inline fn Lot.key(self, position: Size) -> CopyKey {
  claim result == key_of(@seed, @first + position)

  scramble(@state(position))
}

inline fn Lot.state(self, position: Size) -> u64 {
  claim result == state_of(@seed, @first + position)

  scramble(@seed) +% u64(@first + position) *% golden_step
}

// The range of one part's value, at one grade and temperature.
pub data Spread { nominal: F64, tolerance: F64, drift: F64, salt: u64 }

pub fn spreads(circuit: Design, mix: [GradeId], celsius: F64) -> List<Spread> {
  require mix.size == circuit.parts.size
  claim identical(result, graded_spreads(circuit, mix, celsius))

  List.filled_by(mix.size, index => {
    grade = circuit.grades[mix[index]]
    Spread {
      nominal: circuit.parts[index].value,
      tolerance: grade.tolerance,
      drift: grade.drift * (celsius - design.room_temperature),
      salt: salt(index),
    }
  })
}

// Each part varies about its own value, by the tolerance and the drift of its grade in the mix.
pub spec fn graded_spreads(circuit: Design, mix: [GradeId], celsius: F64) -> [Spread] {
  opaque

  claim result.size == circuit.parts.size

  range_list(0, circuit.parts.size).map(index => {
    grade = circuit.grades.get(mix.get(index) else design.exact)
    Spread {
      nominal: circuit.parts[index].value,
      tolerance: grade?.tolerance else 0.0,
      drift: (grade?.drift else 0.0) * (celsius - 25.0),
      salt: salt(index),
    }
  })
}

pub inline fn Spread.value(self, key: CopyKey) -> F64 {
  bits = scramble(key +% @salt)
  @nominal * (1.0 + @tolerance * signed_unit(bits)) * (1.0 + @drift * signed_unit(bits <<% 32))
}

pub spec fn drawn_values(ranges: [Spread], key: CopyKey) -> [F64] {
  opaque

  claim result.size == ranges.size
  claim every index, spread in ranges { identical(result[index], spread.value(key)) }

  ranges.map(spread => spread.value(key))
}

// An open resistor has no conductance in any copy, at any tolerance and drift below 100%.
pub proof fn an_open_resistor_stays_open(spread: Spread, key: CopyKey) {
  require spread.nominal == design.open_ohms,
    0.0 <= spread.tolerance < 1.0,
    spread.drift.abs() < 1.0
  claim 1.0 / spread.value(key) == 0.0

  bits = scramble(key +% spread.salt)
  factor_is_positive(spread.tolerance, bits)
  factor_is_positive(spread.drift, bits <<% 32)
}

// A part's value in a copy doesn't depend on the values of the others, or on which are open.
pub proof fn a_part_is_drawn_alone(
  circuit: Design,
  other: Design,
  part: Size,
  mix: [GradeId],
  celsius: F64,
  key: CopyKey,
) {
  require part < circuit.parts.size, part < other.parts.size
  require identical(circuit.grades, other.grades), identical(circuit.parts[part], other.parts[part])
  claim identical(
    drawn_values(graded_spreads(circuit, mix, celsius), key)[part],
    drawn_values(graded_spreads(other, mix, celsius), key)[part],
  )
}

// The two numbers from -1 to 1 that `Spread.value` scales by a part's tolerance and by its drift,
// cut to single precision.
pub inline fn rough_draw(key: CopyKey, part: Size) -> (F32, F32) {
  bits = scramble(key +% salt(part))
  (rough_unit(u32(bits >> 32)), rough_unit(u32.wrap(bits)))
}

inline fn rough_unit(bits: u32) -> F32 { F32.from_bits(0x40000000 | (bits >> 9)) - 3.0 }

inline fn salt(part: Size) -> u64 { u64(part + 1) *% golden_step }

// A row of the first copies. Spare lanes repeat the first copy, so they never hold up a batch.
pub inline fn fill_lanes<T: Plain, n>(copies: [T]) -> [T; n] {
  var filled = [copies[0]; n]
  if copies.size >= n {
    filled.copy_from(copies[..n])
  } else {
    filled[..copies.size].copy_from(copies)
  }

  filled
}

// This step and `scramble` are those of the SplitMix64 generator.
const golden_step: u64 = 0x9e3779b97f4a7c15

inline fn scramble(bits: u64) -> u64 {
  once = (bits ^ (bits >> 30)) *% 0xbf58476d1ce4e5b9
  twice = (once ^ (once >> 27)) *% 0x94d049bb133111eb
  twice ^ (twice >> 31)
}

// Turns the top 32 bits into a number from -1 to 1. It makes them the fraction of a float from 2 to
// 4, because AVX2 has no instruction that converts 64-bit integers.
inline fn signed_unit(bits: u64) -> F64 {
  F64.from_bits(0x4000000000000000 | ((bits >> 32) << 20)) - 3.0
}

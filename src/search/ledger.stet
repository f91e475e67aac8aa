// The mixes that the search has tried, and how many copies each one lost.
import ../design/design { Design, GradeId, Mix, Money }

// A mix with several grades to a word, the first in the highest bits. So it sorts as the mix does.
pub type Packed = List<u64>

type Width = Int where 1 <= it <= 57

pub type Ledger {
  parts: Size,
  bits: Width,                 // for each grade
  losses: Map<Packed, Size?>,  // It's none for a mix that lost too many.
}

pub fn Ledger.new(circuit: Design) -> Ledger {
  bits = 64 - u64(circuit.grades.size).leading_zeros()
  Ledger { parts: circuit.parts.size, bits, losses: Map() }
}

pub fn Ledger.find(self, mix: Packed) -> Size?? { @losses.get(mix) }

pub fn Ledger.record(edit self, take mix: Packed, losses: Size?) { @losses[mix] = losses }

pub fn Ledger.merge(edit self, other: Ledger) {
  for mix, losses in other.losses { @losses[mix] = losses }
}

// The cost and the losses of each mix that didn't lose too many, in order.
pub fn Ledger.good_mixes(self, circuit: Design) -> List<(Money, Size, Packed)> {
  var good = @losses.filter_map((mix, outcome) => {
    outcome.map(losses => (circuit.cost(@unpack(mix)), losses, copy mix))
  })

  good.sort()
  good
}

pub fn Ledger.pack(self, mix: [GradeId]) -> Packed {
  mix.chunks(64 / @bits).map(grades => {
    var word: u64 = 0
    for grade in grades { word = (word << @bits) | u64(grade) }
    word
  })
}

pub fn Ledger.unpack(self, packed: [u64]) -> Mix {
  var mix = Mix()
  for word in packed {
    for place in reverse 0..min(64 / @bits, @parts - mix.size) {
      mix.push(GradeId((word >> (place * @bits)) & ((u64(1) << @bits) - 1)))
    }
  }

  mix
}

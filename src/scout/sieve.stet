// Picks out the copies that could break one site's limits, in any mix whose grades are no
// looser than those of an envelope. It lets each part push as hard as its draws allow, and none
// help.
import masks
import ../design/design { Design, GradeId }
import ../shortcuts/influence { Influence, Slope }
import ../shortcuts/single { Scatter }
import ../trial/variation { CopyKey, Lot }

const lanes = 64

type Row = [F32; lanes]

// A pass draws only the parts that matter most, and supposes the worst of the others, up to this
// share of the room. The first pass is cheap, and the second sees only what's left.
const neglected_shares = [F32(0.3), 0.02]

pub type Sieve {
  // The corners in which any copy could break a limit.
  pub readonly corners: List<Size>,
  passes: List<Pass>,
}

data Pass { parts: List<Size>, limits: List<Limit> }

// One limit in one corner, which is `room` volts from the nominal voltage.
data Limit { room: F32, pushes: List<Push> }

// Which sign of a draw moves the voltage toward the limit: 0 for plus, and 1 for minus.
type Side = u8 where it <= 1

// With draws of the harmful sign and of sizes a and b, a part moves the voltage toward the limit by
// at most `linear * a + square * a * a + drift * b`.
data Push { linear: F32, square: F32, drift: F32, side: Side, drift_side: Side }

fn Push.most(self) -> F32 { @linear + @square + @drift }

// `outward` is 1 for a high limit, and -1 for a low one.
fn Push.new(slope: Slope, grade: Scatter, degrees: F32, outward: F32) -> Push {
  steepness = slope.center.abs() + slope.radius
  linear = steepness * grade.tolerance
  bent = slope.bend * grade.tolerance
  stray = grade.stray(degrees)
  drift = steepness * grade.drifted(degrees)
  if outward * slope.center >= 0.0 {
    return Push {
      linear,
      square: -linear * bent / (1.0 + bent),
      drift,
      side: 0,
      drift_side: u8(degrees < 0.0),
    }
  }

  // Below its nominal value, a part's effect grows ever faster.
  Push {
    linear,
    square: linear * bent / (1.0 - bent),
    drift: drift / (1.0 - slope.bend * stray).powi(2),
    side: 1,
    drift_side: u8(degrees > 0.0),
  }
}

pub fn Sieve.new(influence: Influence, site: Size, envelope: [GradeId]) -> Sieve {
  var limits = List<Limit>(), corners = List<Size>()
  for corner in 0..influence.trends.size {
    if influence.sites.points[corner][site] is none { continue }
    for outward in [F32(-1), 1.0] {
      limit = Limit(influence, site, corner, outward, envelope)
      if limit.pushes.sum(push => push.most()) < limit.room { continue }
      limits.push(limit)
      corners.push_unique(corner)
    }
  }

  if limits.is_empty() { return Sieve { corners, passes: [] } }
  var passes = neglected_shares.map(share => Pass(limits, share))
  passes.dedup_by(pass => pass.parts.size)
  Sieve { corners, passes }
}

fn Limit.new(
  influence: Influence,
  site: Size,
  corner: Size,
  outward: F32,
  envelope: [GradeId],
) -> Limit {
  (trend, degrees) = (influence.trend(corner, site), influence.degrees[corner])

  // Giving up a thousandth of the room covers the rounding of the sums.
  var room =
    0.999 * (if outward > 0.0 { trend.limits.high } else { -trend.limits.low }) - F32(trend.error)
  var pushes = List<Push>()
  for part, slope in trend.slopes {
    grade = influence.grades[envelope[part]]
    pushes.push(Push(slope, grade, degrees, outward))

    // If a slope may have either sign, a draw of either sign may do harm.
    if slope.radius > slope.center.abs() {
      stray = grade.stray(degrees)
      room -= (slope.radius - slope.center.abs()) * stray / (1.0 - slope.bend * stray)
    }
  }

  Limit { room, pushes }
}

fn Pass.new(limits: [Limit], neglected_share: F32) -> Pass {
  var shares = List.filled(limits[0].pushes.size, F32(0))
  for limit in limits {
    if limit.room <= 0.0 {
      return Pass { parts: [], limits: [Limit { room: 0.0, pushes: [] }] }
    }

    for part, push in limit.pushes { shares[part] = max(shares[part], push.most() / limit.room) }
  }

  var parts = List.filled_by(shares.size, part => Size(part)).sorted_by(part => -shares[part])
  var neglected = List<Size>(), total = F32(0)
  while parts.last() is some(weakest) and total + shares[weakest] <= neglected_share {
    total += shares[weakest]
    neglected.push(weakest)
    parts.pop()
  }

  Pass {
    parts,
    limits: limits.map(limit => Limit {
      room: limit.room - neglected.sum(part => limit.pushes[part].most()),
      pushes: parts.map(part => limit.pushes[part]),
    }),
  }
}

// Returns the positions in the lot of the copies that could break a limit.
pub fn Sieve.suspects(self, lot: Lot) -> List<u32> {
  first = @passes.first() else return []
  keys = lot.keys()
  var kept = first.keep(keys)
  for pass in @passes[1..] {
    kept = pass.keep(kept.map(at => keys[at])).map(at => kept[at])
  }

  kept
}

// The size of each of a part's two draws on each side, which is 0 on the side that it isn't on.
data Draws { errors: [Row; 2], drifts: [Row; 2] }

simd fn Pass.keep(self, keys: [CopyKey]) -> List<u32> {
  var draws =
    List.filled(@parts.size, Draws { errors: [[0.0; lanes]; 2], drifts: [[0.0; lanes]; 2] })
  var kept = List<u32>()
  for first in 0..keys.size by lanes {
    group = variation.fill_lanes<CopyKey, lanes>(keys[first..])
    for index, edit drawn in draws { drawn.draw(group, @parts[index]) }

    var suspect: u64 = 0
    for limit in @limits { suspect |= limit.could_break(draws) }
    while suspect != 0 {
      position = first + masks.first_set_bit(suspect)
      if position < keys.size { kept.push(u32(position)) }
      suspect = masks.clear_first_set_bit(suspect)
    }
  }

  kept
}

inline fn Draws.draw(edit self, keys: [CopyKey; lanes], part: Size) {
  var errors: Row = [0.0; lanes], drifts: Row = [0.0; lanes]
  for k in 0..lanes { (errors[k], drifts[k]) = variation.rough_draw(keys[k], part) }
  split(errors, edit @errors)
  split(drifts, edit @drifts)
}

inline fn split(draws: Row, edit sides: [Row; 2]) {
  for k in 0..lanes {
    sides[0][k] = if draws[k] > 0.0 { draws[k] } else { 0.0 }
  }

  for k in 0..lanes {
    sides[1][k] = (if draws[k] > 0.0 { draws[k] } else { 0.0 }) - draws[k]
  }
}

inline fn Limit.could_break(self, draws: [Draws]) -> u64 {
  var volts: Row = [0.0; lanes]
  for index, push in @pushes {
    error = draws[index].errors[push.side]
    drift = draws[index].drifts[push.drift_side]
    for k in 0..lanes {
      drifted = push.drift.mul_add(drift[k], volts[k])
      volts[k] = push.square.mul_add(error[k], push.linear).mul_add(error[k], drifted)
    }
  }

  masks.bitmask_x64(k => volts[k] >= @room)
}

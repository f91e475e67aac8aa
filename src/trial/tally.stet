// What became of each copy, the counts of those verdicts, and whether they meet a yield target.
import masks

pub type Verdict = passed | failed | unsolved

// The verdict on a copy that has to pass two trials, such as at two temperatures. One failure
// settles it, even if the other trial wasn't solved.
pub table both(first: Verdict, second: Verdict) -> Verdict {
  :passed | :passed => :passed
  :failed | _       => :failed
  _       | :failed => :failed
  _       | _       => :unsolved
}

claim every first: Verdict, second: Verdict {
  (both(first, second) is :passed) == (first is :passed and second is :passed)
    and (both(first, second) is :failed) == (first is :failed or second is :failed)
}

pub simd fn positions_of(wanted: Verdict, verdicts: [Verdict]) -> List<Size> {
  claim every at in result { verdicts.get(at) == wanted }
  claim every at, verdict in verdicts { verdict != wanted or result.has(at) }

  var positions = List<Size>()
  whole_rows = verdicts.size / 32 * 32
  for first in 0..whole_rows by 32 {
    invariant every at in 0..first { verdicts[at] != wanted or positions.has(at) }

    row = verdicts[first..first + 32]
    var found = u64(masks.bitmask_x32(k => row[k] == wanted))
    while found != 0 {
      invariant every at in 0..first { verdicts[at] != wanted or positions.has(at) }
      invariant every k in 0..64 {
        if (found >> k) & 1 == 1 { k < 32 and verdicts[first + k] == wanted }
      }

      invariant every at in first..first + 32 {
        verdicts[at] != wanted or positions.has(at) or (found >> (at - first)) & 1 == 1
      }

      positions.push(first + masks.first_set_bit(found))
      found = masks.clear_first_set_bit(found)
    }
  }

  for index in whole_rows..verdicts.size {
    if verdicts[index] == wanted { positions.push(index) }
  }

  positions
}

pub type Tally {
  pub readonly built: Size = 0,
  pub readonly passed: Size = 0,
  pub readonly failed: Size = 0,
  pub readonly unsolved: Size = 0,
}
  claim @passed + @failed + @unsolved == @built

// Says that each of these verdicts is counted once, under its own name.
pub spec fn Tally.counts(self, verdicts: [Verdict]) -> Bool {
  @passed == verdicts.count(verdict => verdict is :passed)
    and @failed == verdicts.count(verdict => verdict is :failed)
    and @unsolved == verdicts.count(verdict => verdict is :unsolved)
}

pub fn Tally.new() -> Tally { Tally {} }

pub fn Tally.of(verdicts: [Verdict]) -> Tally {
  claim result.built == verdicts.size
  claim result.passed == verdicts.count(verdict => verdict is :passed)
  claim result.failed == verdicts.count(verdict => verdict is :failed)
  claim result.unsolved == verdicts.count(verdict => verdict is :unsolved)

  var passed = 0, failed = 0, unsolved = 0
  for verdict in verdicts {
    passed += Int(verdict is :passed)
    failed += Int(verdict is :failed)
    unsolved += Int(verdict is :unsolved)
  }

  Tally { built: verdicts.size, passed, failed, unsolved }
}

pub fn Tally.plus(self, other: Tally) -> Tally {
  claim result.passed == @passed + other.passed and result.unsolved == @unsolved + other.unsolved
  claim result.failed == @failed + other.failed

  Tally {
    built: @built + other.built,
    passed: @passed + other.passed,
    failed: @failed + other.failed,
    unsolved: @unsolved + other.unsolved,
  }
}

pub type Percent = Decimal(4)

// The share of copies that have to pass.
pub type Target = Percent where 0 <= it <= 100

const millionths = 1_000_000

// The fewest passes out of `built` that meet the target. Nothing is rounded in a design's favor.
pub fn passes_needed(target: Target, built: Size) -> Size {
  claim result * 1_000_000 >= target.units * built
  claim (result - 1) * 1_000_000 < target.units * built

  (target.units * built).ceil_div(millionths)
}

pub fn Tally.meets(self, target: Target) -> Bool {
  claim result == (@built > 0 and @passed * 1_000_000 >= target.units * @built)

  // Unsolved copies use up the allowance for losses, just as failed ones do.
  claim if result {
    (@failed + @unsolved) * 1_000_000 <= (1_000_000 - target.units) * @built
  }

  @built > 0 and @passed >= passes_needed(target, @built)
}

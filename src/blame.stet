// Finds the parts behind failures by reworking each failed copy, as a technician would: swap one
// part for an exact one, and see whether the copy now passes.
import ./bench { Bench, Counts }
import ./design
import ./variation { CopyKey, Lot }

pub data Blame {
  failed: Size,

  // For each part, the failed copies that pass once it's exact. Several parts may cure one copy.
  cures: List<Size>,

  // The failed copies that no single part cures.
  uncured: Size,
}

// Tries the lot with the listed grades, and looks into its failures.
pub fn assign(rig: Bench, lot: Lot) -> (Counts, Blame) {
  (counts, found) =
    rig.run_and_inspect(rig.circuit.listed_mix(), lot, failed => rework(rig, failed))
  (counts, total(rig, found))
}

fn total(rig: Bench, found: [Blame]) -> Blame {
  Blame {
    failed: found.sum(piece => piece.failed),
    cures: List.filled_by(
      rig.circuit.parts.size,
      part => Size(found.sum(piece => piece.cures[part])),
    ),
    uncured: found.sum(piece => piece.uncured),
  }
}

// The positions of the parts that cure any failure, from most cures to fewest.
pub fn Blame.ranking(self) -> List<Int> {
  List
    .filled_by(@cures.size, part => part)
    .filter(part => @cures[part] > 0)
    .sorted_by(part => -@cures[part])
}

fn rework(rig: Bench, failed: [CopyKey]) -> Blame {
  listed = rig.circuit.listed_mix()
  var cures = List.filled(listed.size, Size(0)), is_cured = List.filled(failed.size, false)
  for part, grade in listed {
    if grade == design.exact or failed.is_empty() { continue }
    for index, verdict in rig.overall_verdicts(
      design.regraded(listed, part, design.exact),
      failed,
    ) {
      if verdict is :passed {
        cures[part] += 1
        is_cured[index] = true
      }
    }
  }

  Blame { failed: failed.size, cures, uncured: is_cured.count(cured => not cured) }
}

// The suspects at one test point: the copies that could break its limits, in any mix within an
// envelope of grades.
import parallel
import ./design { GradeId, Mix }
import ./recipe { Recipe }
import ./sieve { Sieve }
import ./variation { Lot }

pub type Post {
  pub readonly lot: Lot,
  pub readonly point: Size,
  pub readonly envelope: Mix,
  pub readonly seasons: List<Size>,       // the temperatures at which a copy could break one
  pub readonly suspects: List<u32> = [],  // by their positions in the lot, in order

  // The lot is sifted a stretch at a time, since a bad mix is ruled out long before the end.
  sifted: Size = 0,
  sifter: Sieve?,  // It's none once the whole lot has been sifted.
}

// An envelope allows a looser grade if that adds at most this share of the test point's room. A
// wider envelope serves more mixes, but has more copies to watch.
const leeway: F32 = 0.12

pub fn envelope_of(guide: Recipe, point: Size, mix: [GradeId]) -> Mix {
  sway = guide.sway
  var envelope = copy mix
  for part, edit widest in envelope {
    for other in guide.families[mix[part]] {
      reach = sway.steepest[part][point] * sway.distance(mix[part], other)
      is_cheap = reach <= leeway * sway.rooms[point]
      if is_cheap and guide.grades[widest].is_within(guide.grades[other]) { widest = other }
    }
  }

  envelope
}

pub fn Post.new(guide: Recipe, lot: Lot, point: Size, envelope: [GradeId]) -> Post {
  made = Sieve(guide, point, envelope)
  Post {
    lot,
    point,
    envelope,
    seasons: made.seasons,
    sifter: if made.seasons.is_empty() { none } else { made },
  }
}

pub fn Post.has_sifted(self, end: Size) -> Bool { @sifter is none or end <= @sifted }

const shortest_stretch = 256
const longest_stretch = 1 << 17
const piece_size = 4096

// Where the stretch that starts at this position ends.
pub fn stretch_end(lot: Lot, start: Size) -> Size {
  min(start + start.clamp(shortest_stretch, longest_stretch), lot.size)
}

// Finds every suspect before this position, or as far as the longest stretch goes.
pub fn Post.sift_up_to(edit self, wanted: Size) {
  sifter = @sifter else return
  end = min(wanted, @sifted + longest_stretch)
  if end <= @sifted { return }
  suspects = parallel.filled_by((end - @sifted).ceil_div(piece_size), index => {
    start = @sifted + index * piece_size
    piece = Lot { ..@lot, first: @lot.first + start, size: min(piece_size, end - start) }
    sifter.suspects(piece).map(position => position + u32(start))
  })

  for found in suspects { @suspects.extend(found) }
  @sifted = end
  if end == @lot.size { @sifter = none }
}

// The suspects from `start` up to, but not including, `end`.
pub fn Post.suspects_between(self, start: Size, end: Size) -> [u32] {
  @suspects[
    @suspects.partition_point(position => position < start)..@suspects.partition_point(
      position => position < end
    )
  ]
}

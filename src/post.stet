// Everything that could go wrong at one test point, in any mix within an envelope of grades. Its
// sieve clears most copies once and for all, and its watch follows the rest.
import parallel
import ./design { GradeId, Mix }
import ./recipe { Recipe }
import ./sieve { Sieve }
import ./variation { Lot }
import ./watch { Watch }

pub type Post {
  lot: Lot,
  pub readonly envelope: Mix,
  pub watched: Watch,

  // The lot is sifted a stretch at a time, since a bad mix is ruled out long before the end.
  sifted: Size = 0,
  sifter: Sieve?,  // It's none once the whole lot has been sifted.
}

// An envelope allows a looser grade if that adds at most this share of the test point's room. A
// wider envelope serves more mixes, but has more copies to watch.
const leeway: F32 = 0.12

pub fn envelope_of(guide: Recipe, point: Size, mix: [GradeId]) -> Mix {
  sway = guide.sway
  var envelope = copy mix
  for part, edit widest in envelope {
    for other in guide.families[mix[part]] {
      is_cheap = sway.reach(part, point, mix[part], other) <= leeway * sway.rooms[point]
      if is_cheap and guide.grades[widest].is_within(guide.grades[other]) { widest = other }
    }
  }

  envelope
}

// Its watch is anchored at `mix`.
pub fn Post.new(guide: Recipe, lot: Lot, point: Size, envelope: [GradeId], mix: [GradeId]) -> Post {
  made = Sieve(guide, point, envelope)
  watched = Watch(lot, point, made.seasons, mix)
  Post { lot, envelope, watched, sifter: if made.seasons.is_empty() { none } else { made } }
}

// `changed` has the parts in which the mix differs from the watch's anchor.
pub fn Post.covers(self, guide: Recipe, mix: [GradeId], changed: [Size]) -> Bool {
  changed.all(part => guide.grades[mix[part]].is_within(guide.grades[@envelope[part]]))
}

pub fn Post.is_complete(self) -> Bool { @sifter is none }

const shortest_stretch = 256
const longest_stretch = 1 << 17
const piece_size = 4096

// Where the stretch that starts at this position ends.
pub fn stretch_end(lot: Lot, start: Size) -> Size {
  min(start + start.clamp(shortest_stretch, longest_stretch), lot.size)
}

// Has the watch follow every suspect before this position, or as far as the longest stretch goes.
pub fn Post.sift_up_to(edit self, guide: Recipe, wanted: Size) {
  sifter = @sifter else return
  end = min(wanted, @sifted + longest_stretch)
  if end <= @sifted { return }
  suspects = parallel.filled_by((end - @sifted).ceil_div(piece_size), index => {
    start = @sifted + index * piece_size
    piece = Lot { ..@lot, first: @lot.first + start, size: min(piece_size, end - start) }
    sifter.suspects(piece).map(position => position + u32(start))
  })

  @watched.admit(guide, suspects.flatten())
  @sifted = end
  if end == @lot.size { @sifter = none }
}

// The suspects at one site: the copies that could break its limits, in any mix within an
// envelope of grades.
import masks
import ../design/design { GradeId, Mix }
import ../shortcuts/influence { Influence, Regrade }
import ../trial/variation { Lot }
import ./sieve { Sieve }

pub type Post {
  pub readonly lot: Lot,
  pub readonly site: Size,
  pub readonly envelope: Mix,
  pub readonly corners: List<Size>,  // the corners in which a copy could break one
  marks: List<u64> = [],  // a bit for each copy that has been sifted, which is set for a suspect
  pub readonly count: Size = 0,  // of the suspects

  // The lot is sifted a stretch at a time, since a bad mix is ruled out long before the end.
  sifted: Size = 0,
  sifter: Sieve?,  // It's none once the whole lot has been sifted.
}

// An envelope allows a looser grade if that adds at most this share of the site's room. A
// wider envelope serves more mixes, but has more copies to watch.
const leeway: F32 = 0.2

pub fn envelope_of(influence: Influence, site: Size, mix: [GradeId]) -> Mix {
  var envelope = copy mix
  for part, edit widest in envelope {
    for other in influence.families[mix[part]] {
      reach = influence.steepest[part][site] * influence.distance(mix[part], other)
      is_cheap = reach <= leeway * influence.rooms[site]
      if is_cheap and influence.grades[widest].is_within(influence.grades[other]) { widest = other }
    }
  }

  envelope
}

pub fn Post.new(influence: Influence, lot: Lot, site: Size, envelope: [GradeId]) -> Post {
  made = Sieve(influence, site, envelope)
  Post {
    lot,
    site,
    envelope,
    corners: made.corners,
    sifter: if made.corners.is_empty() { none } else { made },
  }
}

pub fn Post.has_sifted(self, end: Size) -> Bool { @sifter is none or end <= @sifted }

// These are multiples of 64, so that no word of the marks is shared.
const shortest_stretch = 512
const longest_stretch = 1 << 17
const piece_size = 1024

// Where the stretch that starts at this position ends.
pub fn stretch_end(lot: Lot, start: Size) -> Size {
  min(start + start.clamp(shortest_stretch, longest_stretch), lot.size)
}

// Finds every suspect before this position.
pub fn Post.sift_up_to(edit self, end: Size) {
  sifter = @sifter else return
  if end <= @sifted { return }
  @marks.grow_to(end.ceil_div(64), 0)
  @marks[@sifted / 64..].parallel_chunks(piece_size / 64, (offset, edit words) => {
    start = @sifted + 64 * offset
    piece = Lot { ..@lot, first: @lot.first + start, size: min(piece_size, end - start) }
    for position in sifter.suspects(piece) { words[position / 64] |= u64(1) << (position % 64) }
  })

  @count += @marks[@sifted / 64..].sum(word => word.count_ones())
  @sifted = end
  if end == @lot.size { @sifter = none }
}

// The positions of the suspects in a stretch, in order. It leaves out any that are also suspects of
// `other`, in all the same corners.
pub fn Post.suspects(self, start: Size, end: Size, other: read Post? = none) -> List<u32> {
  if @corners.is_empty() { return [] }
  known: [u64] = if other is some(given) and @corners.all(corner => given.corners.has(corner)) {
    given.marks
  } else {
    []
  }

  var positions = List<u32>()
  for index in start / 64..end.ceil_div(64) {
    var word = @marks[index] & ~(known.get(index) else 0)
    while word != 0 {
      positions.push(u32(64 * index + masks.first_set_bit(word)))
      word = masks.clear_first_set_bit(word)
    }
  }

  positions
}

// Says that the envelope allows each of these new grades.
pub fn Post.covers(self, influence: Influence, regrades: [Regrade]) -> Bool {
  regrades.all(one => influence.grades[one.to].is_within(influence.grades[@envelope[one.part]]))
}

pub fn Post.bytes(self) -> Size { 8 * @marks.size }

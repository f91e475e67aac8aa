// What a scout has learned about a lot, which holds whatever its home mix is. Forgetting any of it
// only costs time.
import ../design/design { GradeId, Mix, Move }
import ../shortcuts/influence { Influence }
import ./post { Post }
import ./shift { Failure }

const posts_per_site = 8
const failure_bytes = 12

// Copies that are known to fail in a mix. Most of them fail in similar mixes too.
pub data Witnesses { mix: Mix, failures: List<Failure> }

pub type Archive {
  // For each site, from the latest used on.
  posts: Map<Size, List<Frozen<Post>>> = Map(),

  // The witnesses against each move, from the last time that it alone spoiled the home mix.
  objections: Map<Move, Frozen<Witnesses>> = Map(),
}

pub fn Archive.new() -> Archive { Archive {} }

pub fn Archive.find_post(self, site: Size, envelope: [GradeId]) -> Frozen<Post>? {
  (try @posts.get(site)).first_where(known => known.envelope == envelope)
}

pub fn Archive.add_post(edit self, take added: Frozen<Post>) {
  edit shelf = @posts.get_or_insert(added.site, [])
  shelf.retain(known => known.envelope != added.envelope)
  shelf.insert(0, added)
  shelf.truncate(posts_per_site)
}

pub fn Archive.witnesses(self, move: Move) -> Frozen<Witnesses>? { @objections.get(move) }

pub fn Archive.add_witnesses(edit self, move: Move, take added: Witnesses) {
  @objections[move] = Frozen.of(added)
}

pub fn Archive.merge(edit self, other: Archive) {
  for _, shelf in other.posts {
    for known in reverse shelf { @add_post(known) }
  }

  for move, against in other.objections { @objections[move] = against }
}

// About how much memory one comes to take, for a lot in which a mix may lose this many copies.
pub fn likely_bytes(influence: Influence, copies: Size, losses: Size) -> Size {
  parts = influence.steepest.size
  influence.sites.count * posts_per_site * (copies / 8) / 2 + parts * losses * failure_bytes
}

// About how much memory it takes.
pub fn Archive.bytes(self) -> Size {
  var bytes: Size = 0
  for _, shelf in @posts { bytes += shelf.sum(known => known.bytes()) }
  for _, against in @objections { bytes += failure_bytes * against.failures.size }
  bytes
}

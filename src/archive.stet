// What a scout has learned about a lot, which holds whatever its home mix is. Forgetting any of it
// only costs time.
import ./design { GradeId, Mix, Move }
import ./post { Post }
import ./shift { Failure }

const posts_per_point = 8
const witnesses_per_move = 2

// Copies that are known to fail in a mix. Most of them fail in similar mixes too.
pub data Witnesses { mix: Mix, failures: List<Failure> }

// In both maps, the latest come first.
pub type Archive {
  posts: Map<Size, List<Frozen<Post>>> = Map(),

  // The witnesses against mixes that were ruled out just after a move.
  objections: Map<Move, List<Frozen<Witnesses>>> = Map(),
}

pub fn Archive.new() -> Archive { Archive {} }

pub fn Archive.find_post(self, point: Size, envelope: [GradeId]) -> Frozen<Post>? {
  (try @posts.get(point)).first_where(known => known.envelope == envelope)
}

pub fn Archive.add_post(edit self, take added: Frozen<Post>) {
  edit shelf = @posts.get_or_insert(added.point, [])
  shelf.retain(known => known.envelope != added.envelope)
  shelf.insert(0, added)
  shelf.truncate(posts_per_point)
}

pub fn Archive.witnesses(self, move: Move) -> [Frozen<Witnesses>] {
  if @objections.get(move) is some(found) { found } else { [] }
}

pub fn Archive.add_witnesses(edit self, move: Move, take added: Frozen<Witnesses>) {
  edit shelf = @objections.get_or_insert(move, [])
  shelf.insert(0, added)
  shelf.truncate(witnesses_per_move)
}

pub fn Archive.merge(edit self, other: Archive) {
  for _, shelf in other.posts {
    for known in reverse shelf { @add_post(known) }
  }

  for move, shelf in other.objections {
    for against in reverse shelf { @add_witnesses(move, against) }
  }
}

// How many copies it holds.
pub fn Archive.load(self) -> Size {
  var load: Size = 0
  for _, shelf in @posts { load += shelf.sum(known => known.suspects.size) }
  for _, shelf in @objections { load += shelf.sum(against => against.failures.size) }
  load
}

import random

// Draws fewer than `limit` edges among this many parts, and has `make` build each from its parent
// and its child. The parts are ranked at random, and every edge leads down the ranks. So there's no
// loop, and neither a part's name nor its first mention says where it belongs.
pub fn ranked_edges<T: Owned>(
  part_count: Size,
  limit: Size,
  edit rng: random.Rng,
  make: fn(Int, Int, edit random.Rng) -> T,
) -> List<T> {
  var ranked = List.filled_by(part_count, part => part)
  rng.shuffle(edit ranked)
  List.filled_by(rng.below(limit), _ => {
    ends = rng.sample(List.filled_by(part_count, rank => rank), 2).sorted()
    make(ranked[ends[0]], ranked[ends[1]], edit rng)
  })
}

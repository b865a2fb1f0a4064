// The lottery that breaks ties between learners in the same priority group.
import sha256
import ./promises { lottery_hash }

// Returns the positions of `names` in the order that they're drawn, luckiest first.
//
// Names are sorted by the SHA-256 hash of "SEED:NAME", and not shuffled. So anyone can repeat the
// draw, and adding, removing or moving one name never changes the order of the others.
pub fn draw(names: [Text], seed: Str) -> List<Size> {
  claim result.size == names.size and result.all_distinct(at => at)
  claim every at in result { at < names.size }
  claim every at in 0..names.size { result.has(at) }
  claim every later in 0..result.size {
    every earlier in 0..later {
      lottery_hash(seed, names[result[earlier]]) <= lottery_hash(seed, names[result[later]])
    }
  }

  hashes = names.map(name => sha256.sha256("{seed}:{name}"))
  var order = List.filled_by(names.size, at => Size(at))
  order.sort_by(at => hashes[at])
  order
}

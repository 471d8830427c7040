// What more arms could do for one destination's broken trails.
import ./streets { Streets }
import ./trails { Signs }
import ./ways { Slot, Ways }

// A chain of new arms that would rescue the broken trails that pass its first junction. One arm
// often rescues nobody, if the next fork has none either.
pub data Chain { rescues: Size, arms: Size, posts: Size = 0, length: Int, last_arm: Size }

// It's better if it rescues more for each arm, or else needs fewer new posts, or else rescues more
// in all, or else by a shorter walk.
pub fn Chain.is_better(self, other: Chain) -> Bool {
  (@rescues * other.arms, -@posts, @rescues, -@length)
    > (other.rescues * @arms, -other.posts, other.rescues, -other.length)
}

pub data Outlook {
  rescued: Size,  // by the arms that are already chosen
  best_chain: Chain?,
  gains: List<Size>,  // No n more arms can rescue more than the first n of these add up to.
  work: Size,         // how many legs it took to work this out
}

// `broken` has the starting points whose trails are broken under `signs` alone.
pub fn Outlook.new(
  map: Streets,
  signs: Signs,
  broken: [Size],
  slots: [Slot],
  arms_left: Size,
  posts_left: Size,
) -> Outlook {
  found = Ways(map, signs, slots, posts_left)
  var rescued: Size = 0, in_reach = List<Size>()
  for start in broken {
    needed = found.arms_needed(map, signs, start) else continue
    if needed == 0 { rescued += 1 } else if needed <= arms_left { in_reach.push(start) }
  }

  // A chosen arm completes every trail that meets it, so these still go by `signs` alone.
  var passing = List<Size>.filled(map.junction_count(), 0)
  var work = map.junction_count() + map.legs.size
  for start in in_reach {
    var junctions = Set.of([start])
    for leg in trails.route(map, signs, start) { junctions.add(map.legs[leg].to) }
    for junction in junctions { passing[junction] += 1 }
    work += junctions.size
  }

  var chains = List<Chain>(), best_chain: Chain? = none
  for junction, rescues in passing {
    way = found.by_new_arm[junction] else continue
    if rescues == 0 or way.arms > arms_left { continue }
    last_arm = way.last_arm else panic("a trail that's still broken needs another arm")
    chain = Chain { rescues, arms: way.arms, posts: way.posts, length: way.length, last_arm }
    if best_chain is not some(best) or chain.is_better(best) { best_chain = chain }
    chains.push(chain)
  }

  Outlook { rescued, best_chain, gains: gains(chains, in_reach.size, arms_left), work }
}

// A trail is only rescued if it meets a new arm, so each arm rescues at most those that pass it.
// And together they can't rescue more than are in reach.
fn gains(chains: [Chain], in_reach: Size, arms_left: Size) -> List<Size> {
  var left = in_reach, found = List<Size>()
  for rescues in reverse chains.map(chain => chain.rescues).sorted().last_items(arms_left) {
    gain = min(rescues, left)
    found.push(gain)
    left -= gain
  }

  found
}

// Finds the cheapest ways to a destination, if new arms may go up at some junctions. A way is
// cheaper if it needs fewer new arms, or else fewer new posts, or else is shorter. Turning an arm
// is the same to a stranger as putting up a new one, so here it counts as that.
import ./streets { Streets }
import ./trails { Signs }

// Whether a junction may get a new arm for the destination, in place of any that it has. One that's
// `chosen` gets an arm anyway, so that costs nothing more, and may point wherever is best. One
// that's `bare` needs a new post too.
pub type Slot = closed | open | bare | chosen

// A way to the destination that begins with `leg`. It needs `arms` more arms, `posts` of them on
// new posts, and the one that a stranger would meet last is at `last_arm`.
// The counts are narrow, since most of a proposal's time goes on moving these in a heap.
pub data Way { leg: Size, arms: u32, posts: u32 = 0, length: Int, last_arm: Size? }

fn Way.is_before(self, other: Way) -> Bool {
  (@arms, @posts, @length, @leg) < (other.arms, other.posts, other.length, other.leg)
}

pub data Ways {
  by_leg: List<Way?>,
  by_new_arm: List<Way?>,  // For each junction, the way that a new arm there should point.
}

// Dijkstra's algorithm, backward from the goal. Its nodes are legs and not junctions, because what
// is straight on depends on where someone came from. No way needs more than `max_posts`.
pub fn Ways.new(map: Streets, signs: Signs, slots: [Slot], max_posts: Size = 0) -> Ways {
  var ways = Ways {
    by_leg: List<Way?>.filled(map.legs.size, none),
    by_new_arm: List<Way?>.filled(map.junction_count(), none),
  }

  // Further back, a cheap way may run out of posts. So a dearer one is followed too, if it needs
  // fewer posts than each that was found before it.
  var posts_by_leg = List.filled(map.legs.size, u32(max_posts + 1))
  var posts_by_new_arm = List.filled(map.junction_count(), u32(max_posts + 1))

  // The ways in the queue all need as many arms. Those that need one more wait outside it, since
  // many are beaten before their turn comes.
  var queue = Heap<Way>(), waiting = List<Way>()
  for exit in map.exits[signs.goal] {
    leg = streets.opposite(exit)
    queue.push(Way { leg, arms: 0, length: map.legs[leg].length, last_arm: none }, Way.is_before)
  }

  loop {
    if queue.is_empty() {
      for next in waiting {
        if next.posts < posts_by_leg[next.leg] { queue.push(next, Way.is_before) }
      }

      waiting.clear()
    }

    way = queue.pop(Way.is_before) else return ways
    if way.posts >= posts_by_leg[way.leg] { continue }
    posts_by_leg[way.leg] = way.posts
    if ways.by_leg[way.leg] is none { ways.by_leg[way.leg] = way }
    junction = map.legs[way.leg].from
    if junction == signs.goal { continue }

    // The first way that's found from a junction is its cheapest, so a new arm would point along
    // it.
    var signed = way.after_new_arm(junction, slots[junction])
    if signed is some(found) and found.posts < posts_by_new_arm[junction] {
      posts_by_new_arm[junction] = found.posts
      if ways.by_new_arm[junction] is none { ways.by_new_arm[junction] = found }
    } else {
      signed = none
    }

    arm = signs.arms.get(junction)
    for exit in map.exits[junction] {
      leg = streets.opposite(exit)
      if way.posts >= posts_by_leg[leg] { continue }
      takes_it_anyway = (arm else map.legs[leg].straight_on) == way.leg
      rest = if takes_it_anyway { way } else { signed else continue }
      longer = Way { ..rest, leg, length: map.legs[leg].length + rest.length }
      if longer.arms > way.arms { waiting.push(longer) } else { queue.push(longer, Way.is_before) }
    }
  }
}

// The same way, for someone whom a new arm has to send along it.
fn Way.after_new_arm(self, junction: Size, slot: Slot) -> Way? {
  match slot {
    :closed => none
    :open => Way { ..self, arms: @arms + 1, last_arm: @last_arm else junction }
    :bare => Way { ..self, arms: @arms + 1, posts: @posts + 1, last_arm: @last_arm else junction }
    :chosen => self
  }
}

// The fewest new arms that complete the trail from a start, or none if no number would.
pub fn Ways.arms_needed(self, map: Streets, signs: Signs, start: Size) -> Size? {
  if start == signs.goal { return 0 }
  as_signed = if trails.first_leg(map, signs, start) is some(leg) { @by_leg[leg] } else { none }
  [as_signed, @by_new_arm[start]].filter_map(way => way?.arms).min()
}

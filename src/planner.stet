// Searches for the changes that rescue the most starting points, across all the destinations that
// compete for places on the posts.
//
// It only chooses where arms go. A site that has an arm already gets a turn, and one with no post
// gets a new post. An arm can always point along the best way from its junction, so choosing one
// more site never rescues fewer. The search is branch and bound: take the last arm of the best
// chain, see what follows, and then rule that arm out and look again. Its first descent is the
// greedy answer, and it improves on that for as long as its allowance of work lasts. Any arms that
// are then spare are spent greedily.
import ./assessment { Arrow, Changes, Inventory, NewPost }
import ./outlook { Outlook }
import ./trails { Signage }
import ./ways { Slot, Ways }

// This counts legs and not seconds, so that the same city always gets the same plan. The greedy
// answer isn't charged to it, since in a large city that alone would use it up.
pub const usual_allowance = 5_000_000

// A turn counts as one of `max_arms`.
pub data Limits {
  max_arms: Size,
  turn_arms: Bool = false,
  max_posts: Size = 0,
  post_capacity: Size = 1,
}

// These allow one more kind of work each, and the last allows all that was asked for.
fn Limits.stages(self) -> List<Limits> {
  var stages: List<Limits> = [
    Limits { ..self, turn_arms: false, max_posts: 0 },
    Limits { ..self, max_posts: 0 },
    self,
  ]
  stages.dedup()
  stages
}

pub data Plan { changes: Changes = Changes {}, rescued: Int = 0, is_best_possible: Bool = false }

fn Plan.is_better(self, other: Plan) -> Bool {
  (@rescued, -@changes.posts.size, -@changes.arrows().size)
    > (other.rescued, -other.changes.posts.size, -other.changes.arrows().size)
}

pub fn plan(
  signage: Signage,
  inventory: Inventory,
  limits: Limits,
  allowance: Size = usual_allowance,
) -> Plan {
  broken = signage.signs.map(signs => broken_starts(signage, signs))
  var found = Plan {}
  for stage in limits.stages() {
    var search = Search { signage, inventory, limits: stage, allowance, broken }
    found = search.improve_on(found)
  }

  found
}

fn broken_starts(signage: Signage, signs: trails.Signs) -> List<Size> {
  starts = trails.starting_points(signs, signage.marked_starts)
  var broken = List<Size>()
  for at, fate in trails.fates(signage.streets, signs, starts) {
    if fate is not :arrives(_) { broken.push(starts[at]) }
  }

  broken
}

// One junction for one destination. It has room for one arm, whichever way that points.
data Site { destination: Size, junction: Size }

// A destination's outlook, from when `as_of` sites had been chosen. Later choices for other
// destinations only use up arms and room, or put up posts that it could have put up itself. So a
// stale one is too hopeful, but never too gloomy.
data Prospect { outlook: Frozen<Outlook>, as_of: Size }

// All the plans that have the chosen sites, and none of those that are ruled out.
data Branch { chosen: List<Site> = [], ruled_out: List<Site> = [], prospects: List<Prospect> = [] }

fn Branch.rescued(self) -> Int { @prospects.sum(prospect => prospect.outlook.rescued) }

// No plan in the branch rescues more than this.
fn Branch.ceiling(self, max_arms: Size) -> Int {
  gains = @prospects.flat_map(prospect => prospect.outlook.gains).sorted()
  @rescued() + gains.last_items(max_arms - @chosen.size).sum()
}

// The last arm of the best chain. That one already has a complete trail ahead of it.
fn Branch.most_promising(self) -> Site? {
  var best: (Size, outlook.Chain)? = none
  for destination, prospect in @prospects {
    chain = prospect.outlook.best_chain else continue
    if best is not some((_, other)) or chain.is_better(other) { best = (destination, chain) }
  }

  best.map(((destination, chain)) => Site { destination, junction: chain.last_arm })
}

data Search {
  signage: read Signage,
  inventory: read Inventory,
  limits: Limits,
  allowance: Size,
  broken: [List<Size>],  // for each destination
  has_greedy_answer: Bool = false,
  work: Size = 0,  // since the greedy answer
  best: List<Site> = [],
  most_rescued: Int = 0,
  most_possible: Int = Int.max_value(),  // once a search has settled that
}

// A search that's cut short can do worse for having more to choose from. So this also goes on from
// the plan that was found within narrower limits, and returns the better of the two.
fn Search.improve_on(edit self, take narrower: Plan) -> Plan {
  root = @root()
  is_settled = @explore(root)

  var found = if is_settled { @aim_all() } else { @top_up(root, @aim_all()) }
  if narrower.rescued > 0 {
    continued = @top_up(root, Plan { ..narrower, is_best_possible: false })
    if not found.is_better(continued) { found = continued }
  }

  if is_settled { @save_posts(found) } else { found }
}

// Given that no plan rescues more than `found`, looks for one that rescues as many with fewer
// posts, until there's none or the allowance runs out.
fn Search.save_posts(edit self, take found: Plan) -> Plan {
  @most_possible = found.rescued
  @work = 0
  while not found.changes.posts.is_empty() {
    if @work > @allowance { return found }
    @limits.max_posts = found.changes.posts.size - 1
    @most_rescued = found.rescued - 1
    is_settled = @explore(@root())
    if @most_rescued < found.rescued { return Plan { ..found, is_best_possible: is_settled } }
    found = @aim_all()
  }

  Plan { ..found, is_best_possible: true }
}

fn Search.root(edit self) -> Branch {
  var root = Branch {}
  for destination in 0..@signage.signs.size { root.prospects.push(@look(root, destination)) }
  root
}

// Aiming frees the arms that turned out to be needless. Spending those may free others in turn.
fn Search.top_up(edit self, root: Branch, take found: Plan) -> Plan {
  @most_rescued = found.rescued
  loop {
    kept = found.changes.arrows()
    if kept.size == @limits.max_arms or not @spend_spare_arms(root, kept) { return found }
    found = @aim_all()
  }
}

// Returns whether the branch is settled: it has no plan that beats the best one found.
// allow(may-not-terminate): each call chooses one more site, and there are at most `max_arms`.
fn Search.explore(edit self, take branch: Branch) -> Bool {
  if branch.rescued() > @most_rescued {
    @most_rescued = branch.rescued()
    @best = branch.chosen
  }

  loop {
    ceiling = min(branch.ceiling(@limits.max_arms), @most_possible)
    if ceiling <= @most_rescued { return true }
    site = branch.most_promising() else panic("only a chain raises the ceiling")

    if branch.prospects[site.destination].as_of == branch.chosen.size {
      var with_site = copy branch
      with_site.chosen.push(site)
      with_site.prospects[site.destination] = @look(with_site, site.destination)
      is_settled = @explore(with_site)
      @has_greedy_answer = true

      if ceiling <= @most_rescued { return true }
      if not is_settled or @work >= @allowance { return false }
      branch.ruled_out.push(site)
    }

    branch.prospects[site.destination] = @look(branch, site.destination)
  }
}

// Goes on from the arms that were kept, with no site ruled out, and returns whether that rescued
// more. Once the allowance is used up, this is one greedy descent, which still rescues someone if
// any plan in its branch does.
fn Search.spend_spare_arms(edit self, root: Branch, kept: [Arrow]) -> Bool {
  // Only the root's prospects are sure not to be too gloomy, now that sites have been freed.
  var branch = Branch {
    chosen: kept.map(arrow => Site { destination: arrow.destination, junction: arrow.junction }),
    prospects: root.prospects,
  }

  for destination in Set.of(kept.map(arrow => arrow.destination)) {
    branch.prospects[destination] = @look(branch, destination)
  }

  rescued_before = @most_rescued
  _ = @explore(branch)
  @most_rescued > rescued_before
}

fn Search.look(edit self, branch: Branch, destination: Size) -> Prospect {
  new_posts = @posts_for(branch.chosen.map(site => site.junction))
  var room = copy @inventory.room
  for post in new_posts { room[post.junction] = post.capacity }
  for site in branch.chosen {
    is_turn = @signage.signs[site.destination].arms.has(site.junction)
    if not is_turn {
      room[site.junction] = (room[site.junction] else panic("each site has a post")) - 1
    }
  }

  var slots = room.map(free => match free {
    none => Slot.bare
    some(0) => :closed
    some(_) => :open
  })

  for junction, _ in @signage.signs[destination].arms {
    can_turn = @limits.turn_arms and not @inventory.reported.has((destination, junction))
    slots[junction] = if can_turn { :open } else { :closed }
  }

  for junction in junctions_for(destination, branch.ruled_out) { slots[junction] = :closed }
  for junction in junctions_for(destination, branch.chosen) { slots[junction] = :chosen }

  found = Outlook(
    @signage.streets,
    @signage.signs[destination],
    @broken[destination],
    slots,
    @limits.max_arms - branch.chosen.size,
    @limits.max_posts - new_posts.size,
  )
  if @has_greedy_answer {
    @work += found.work + branch.prospects.size + branch.ruled_out.size
  }

  Prospect { outlook: Frozen.of(found), as_of: branch.chosen.size }
}

// The new posts that arms at these junctions need, in order.
fn Search.posts_for(self, junctions: [Size]) -> List<NewPost> {
  bare = Set.of(junctions.filter(junction => @inventory.room[junction] is none))
  bare.keys().sorted().map(junction => NewPost { junction, capacity: @limits.post_capacity })
}

fn junctions_for(destination: Size, sites: [Site]) -> List<Size> {
  sites.filter(site => site.destination == destination).map(site => site.junction)
}

fn Search.aim_all(self) -> Plan {
  var changes = Changes {}
  for destination, signs in @signage.signs {
    for arm in @aim(destination) {
      if signs.arms.has(arm.junction) { changes.turns.push(arm) } else { changes.arms.push(arm) }
    }
  }

  changes.posts = @posts_for(changes.arms.map(arm => arm.junction))
  Plan { changes, rescued: @most_rescued }
}

// Points the best plan's arms for a destination, and leaves out any that later ones made needless.
fn Search.aim(self, destination: Size) -> List<Arrow> {
  var junctions = junctions_for(destination, @best).sorted()
  if junctions.is_empty() { return [] }

  var found = @ways_with(destination, junctions)
  for at in reverse 0..junctions.size {
    fewer = junctions.filter(junction => junction != junctions[at])
    without = @ways_with(destination, fewer)
    if @count_rescued(destination, without) == @count_rescued(destination, found) {
      junctions = fewer
      found = without
    }
  }

  junctions.map(junction => {
    way = found.by_new_arm[junction] else panic("an arm that's needed leads to the goal")
    Arrow { destination, junction, leg: way.leg }
  })
}

fn Search.ways_with(self, destination: Size, junctions: [Size]) -> Ways {
  var slots = List.filled(@inventory.room.size, Slot.closed)
  for junction in junctions { slots[junction] = :chosen }
  Ways(@signage.streets, @signage.signs[destination], slots)
}

fn Search.count_rescued(self, destination: Size, found: Ways) -> Size {
  signs = @signage.signs[destination]
  @broken[destination].count(start => found.arms_needed(@signage.streets, signs, start) == 0)
}

// Searches for the changes that rescue the most starting points, across all the destinations that
// compete for places on the posts.
//
// It only chooses where arms go. A site that has an arm already gets a turn, and one with no post
// gets a new post. An arm can always point along the best way from its junction, so choosing one
// more site never rescues fewer. The search is branch and bound: take the last arm of the best
// chain, see what follows, and then rule that arm out and look again. Its first descent is the
// greedy answer, and it improves on that for as long as its allowance of work lasts. Any arms that
// are then spare are spent greedily.
import ./assessment { Arrow, Changes, Inventory, NewPost }
import ./outlook { Outlook }
import ./trails { Signage }
import ./ways { Slot, Ways }

// This counts legs and not seconds, so that the same city always gets the same plan. The greedy
// answer isn't charged to it, since in a large city that alone would use it up.
pub const usual_allowance = 5_000_000

// A turn counts as one of `max_arms`.
pub data Limits {
  max_arms: Size,
  turn_arms: Bool = false,
  max_posts: Size = 0,
  post_capacity: Size = 1,
}

// These allow one more kind of work each, and the last allows all that was asked for.
fn Limits.stages(self) -> List<Limits> {
  var stages: List<Limits> = [
    Limits { ..self, turn_arms: false, max_posts: 0 },
    Limits { ..self, max_posts: 0 },
    self,
  ]
  stages.dedup()
  stages
}

pub data Plan { changes: Changes = Changes {}, rescued: Int = 0, is_best_possible: Bool = false }

fn Plan.is_better(self, other: Plan) -> Bool {
  (@rescued, -@changes.posts.size, -@changes.arrows().size)
    > (other.rescued, -other.changes.posts.size, -other.changes.arrows().size)
}

pub fn plan(
  signage: Signage,
  inventory: Inventory,
  limits: Limits,
  allowance: Size = usual_allowance,
) -> Plan {
  broken = signage.signs.map(signs => broken_starts(signage, signs))
  var found = Plan {}
  for stage in limits.stages() {
    search = Search { signage, inventory, limits: stage, broken }
    found = search.improve_on(found, allowance)
  }

  found
}

fn broken_starts(signage: Signage, signs: trails.Signs) -> List<Size> {
  starts = trails.starting_points(signs, signage.marked_starts)
  var broken = List<Size>()
  for at, fate in trails.fates(signage.streets, signs, starts) {
    if fate is not :arrives(_) { broken.push(starts[at]) }
  }

  broken
}

// One junction for one destination. It has room for one arm, whichever way that points.
data Site { destination: Size, junction: Size }

// A destination's outlook, from when `as_of` sites had been chosen. Later choices for other
// destinations only use up arms and room, or put up posts that it could have put up itself. So a
// stale one is too hopeful, but never too gloomy.
data Prospect { outlook: Frozen<Outlook>, as_of: Size }

// All the plans that have the chosen sites, and none of those that are ruled out.
data Branch { chosen: List<Site> = [], ruled_out: List<Site> = [], prospects: List<Prospect> = [] }

fn Branch.rescued(self) -> Int { @prospects.sum(prospect => prospect.outlook.rescued) }

// No plan in the branch rescues more than this.
fn Branch.ceiling(self, max_arms: Size) -> Int {
  gains = @prospects.flat_map(prospect => prospect.outlook.gains).sorted()
  @rescued() + gains.last_items(max_arms - @chosen.size).sum()
}

// The last arm of the best chain. That one already has a complete trail ahead of it.
fn Branch.most_promising(self) -> Site? {
  var best: (Size, outlook.Chain)? = none
  for destination, prospect in @prospects {
    chain = prospect.outlook.best_chain else continue
    if best is not some((_, other)) or chain.is_better(other) { best = (destination, chain) }
  }

  best.map(((destination, chain)) => Site { destination, junction: chain.last_arm })
}

// Some sites, and how many starting points arms at those would rescue.
data Choice { sites: List<Site> = [], rescued: Int = 0 }

// What exploring a branch found. `best` is none if nothing beat the number that it was given. It's
// settled if the branch has nothing better still, and isn't if the allowance ran out first.
data Explored { best: Choice?, is_settled: Bool }

// The work that's been done since the greedy answer, which is free.
data Budget { allowance: Size, spent: Size = 0, has_greedy_answer: Bool = false }

fn Budget.charge(edit self, work: Size) {
  if @has_greedy_answer { @spent += work }
}

// The question that's being answered. None of it changes during a search.
data Search {
  signage: read Signage,
  inventory: read Inventory,
  limits: Limits,
  broken: [List<Size>],                  // the broken trails' starts, for each destination
  most_possible: Int = Int.max_value(),  // No plan rescues more, as an earlier search has settled.
}

// A search that's cut short can do worse for having more to choose from. So this also goes on from
// the plan that was found within narrower limits, and returns the better of the two.
fn Search.improve_on(self, take narrower: Plan, allowance: Size) -> Plan {
  var budget = Budget { allowance }
  root = @root(edit budget)
  explored = @explore(root, to_beat: 0, edit budget)

  var found = @plan_for(explored.best else Choice {})
  if not explored.is_settled { found = @top_up(root, found, edit budget) }
  if narrower.rescued > 0 {
    continued = @top_up(root, Plan { ..narrower, is_best_possible: false }, edit budget)
    if not found.is_better(continued) { found = continued }
  }

  if explored.is_settled { @save_posts(found, budget) } else { found }
}

// Given that no plan rescues more than `found`, looks for one that rescues as many with fewer
// posts, until there's none or the allowance runs out. It gets the whole allowance afresh.
fn Search.save_posts(self, take found: Plan, earlier: Budget) -> Plan {
  var budget = Budget { ..earlier, spent: 0 }
  most_possible = found.rescued
  while not found.changes.posts.is_empty() {
    if budget.spent > budget.allowance { return found }
    limits = Limits { ..@limits, max_posts: found.changes.posts.size - 1 }
    thriftier = Search { ..self, limits, most_possible }

    // With a post fewer, a tie is good enough. So it only has to beat one less than was rescued.
    root = thriftier.root(edit budget)
    explored = thriftier.explore(root, to_beat: found.rescued - 1, edit budget)
    tie = explored.best else return Plan { ..found, is_best_possible: explored.is_settled }
    found = thriftier.plan_for(tie)
  }

  Plan { ..found, is_best_possible: true }
}

fn Search.root(self, edit budget: Budget) -> Branch {
  var root = Branch {}
  for destination in 0..@signage.signs.size {
    root.prospects.push(@look(root, destination, edit budget))
  }

  root
}

// Aiming frees the arms that turned out to be needless. Spending those may free others in turn.
fn Search.top_up(self, root: Branch, take found: Plan, edit budget: Budget) -> Plan {
  while found.changes.arrows().size != @limits.max_arms {
    better = @spend_spare_arms(root, found, edit budget) else break
    found = @plan_for(better)
  }

  found
}

// Looks for the choice in the branch that rescues the most, among those that beat `to_beat`.
// allow(may-not-terminate): each call chooses one more site, and there are at most `max_arms`.
fn Search.explore(self, take branch: Branch, to_beat: Int, edit budget: Budget) -> Explored {
  var best: Choice? = none
  if branch.rescued() > to_beat {
    best = Choice { sites: branch.chosen, rescued: branch.rescued() }
  }

  loop {
    ceiling = min(branch.ceiling(@limits.max_arms), @most_possible)
    if ceiling <= (best?.rescued else to_beat) { return Explored { best, is_settled: true } }
    site = branch.most_promising() else panic("only a chain raises the ceiling")

    if branch.prospects[site.destination].as_of == branch.chosen.size {
      var with_site = copy branch
      with_site.chosen.push(site)
      with_site.prospects[site.destination] = @look(with_site, site.destination, edit budget)
      deeper = @explore(with_site, to_beat: best?.rescued else to_beat, edit budget)
      if deeper.best is some(better) { best = better }
      budget.has_greedy_answer = true

      if ceiling <= (best?.rescued else to_beat) { return Explored { best, is_settled: true } }
      if not deeper.is_settled or budget.spent >= budget.allowance {
        return Explored { best, is_settled: false }
      }

      branch.ruled_out.push(site)
    }

    branch.prospects[site.destination] = @look(branch, site.destination, edit budget)
  }
}

// Goes on from the plan's arms, with no site ruled out, and returns a choice that rescues more if
// it finds one. Once the allowance is used up, this is one greedy descent, which still rescues
// someone if any plan in its branch does.
fn Search.spend_spare_arms(self, root: Branch, found: Plan, edit budget: Budget) -> Choice? {
  kept = found.changes.arrows()

  // Only the root's prospects are sure not to be too gloomy, now that sites have been freed.
  var branch = Branch {
    chosen: kept.map(arrow => Site { destination: arrow.destination, junction: arrow.junction }),
    prospects: root.prospects,
  }

  for destination in Set.of(kept.map(arrow => arrow.destination)) {
    branch.prospects[destination] = @look(branch, destination, edit budget)
  }

  @explore(branch, to_beat: found.rescued, edit budget).best
}

fn Search.look(self, branch: Branch, destination: Size, edit budget: Budget) -> Prospect {
  new_posts = @posts_for(branch.chosen.map(site => site.junction))
  var room = copy @inventory.room
  for post in new_posts { room[post.junction] = post.capacity }
  for site in branch.chosen {
    is_turn = @signage.signs[site.destination].arms.has(site.junction)
    if not is_turn {
      room[site.junction] = (room[site.junction] else panic("each site has a post")) - 1
    }
  }

  var slots = room.map(free => match free {
    none => Slot.bare
    some(0) => :closed
    some(_) => :open
  })

  for junction, _ in @signage.signs[destination].arms {
    can_turn = @limits.turn_arms and not @inventory.reported.has((destination, junction))
    slots[junction] = if can_turn { :open } else { :closed }
  }

  for junction in junctions_for(destination, branch.ruled_out) { slots[junction] = :closed }
  for junction in junctions_for(destination, branch.chosen) { slots[junction] = :chosen }

  found = Outlook(
    @signage.streets,
    @signage.signs[destination],
    @broken[destination],
    slots,
    @limits.max_arms - branch.chosen.size,
    @limits.max_posts - new_posts.size,
  )
  budget.charge(found.work + branch.prospects.size + branch.ruled_out.size)
  Prospect { outlook: Frozen.of(found), as_of: branch.chosen.size }
}

// The new posts that arms at these junctions need, in order.
fn Search.posts_for(self, junctions: [Size]) -> List<NewPost> {
  bare = Set.of(junctions.filter(junction => @inventory.room[junction] is none))
  bare.keys().sorted().map(junction => NewPost { junction, capacity: @limits.post_capacity })
}

fn junctions_for(destination: Size, sites: [Site]) -> List<Size> {
  sites.filter(site => site.destination == destination).map(site => site.junction)
}

fn Search.plan_for(self, choice: Choice) -> Plan {
  var changes = Changes {}
  for destination, signs in @signage.signs {
    for arm in @aim(destination, choice.sites) {
      if signs.arms.has(arm.junction) { changes.turns.push(arm) } else { changes.arms.push(arm) }
    }
  }

  changes.posts = @posts_for(changes.arms.map(arm => arm.junction))
  Plan { changes, rescued: choice.rescued }
}

// Points a destination's arms at the chosen sites, and leaves out any that later ones made
// needless.
fn Search.aim(self, destination: Size, sites: [Site]) -> List<Arrow> {
  var junctions = junctions_for(destination, sites).sorted()
  if junctions.is_empty() { return [] }

  var found = @ways_with(destination, junctions)
  for at in reverse 0..junctions.size {
    fewer = junctions.filter(junction => junction != junctions[at])
    without = @ways_with(destination, fewer)
    if @count_rescued(destination, without) == @count_rescued(destination, found) {
      junctions = fewer
      found = without
    }
  }

  junctions.map(junction => {
    way = found.by_new_arm[junction] else panic("an arm that's needed leads to the goal")
    Arrow { destination, junction, leg: way.leg }
  })
}

fn Search.ways_with(self, destination: Size, junctions: [Size]) -> Ways {
  var slots = List.filled(@inventory.room.size, Slot.closed)
  for junction in junctions { slots[junction] = :chosen }
  Ways(@signage.streets, @signage.signs[destination], slots)
}

fn Search.count_rescued(self, destination: Size, found: Ways) -> Size {
  signs = @signage.signs[destination]
  @broken[destination].count(start => found.arms_needed(@signage.streets, signs, start) == 0)
}

// Drawn towns go in through the routes, and every answer is compared with the plain model's.
import json
import keys
import random
import server/scenarios
import ./accepting_model { no_reasons, reasons_to_skip, status_of_mistake }
import ./assessment { Arrow, Changes, NewPost }
import ./client {
  PostIds, Rescued, arrows_at, expect_accepted, recorded_arms, recorded_posts, try_accept,
}
import ./harm_model { is_lengthened_by, score }
import ./planner { Limits }
import ./planning_model { best_rank, candidates, is_within, rank }
import ./puzzles { random_city_centre, random_puzzle }
import ./recording { Recorded, Step, Trail }
import ./scenes { add_volunteer, admin, server_keys, with_server }
import ./trails { Signs }

with scenarios
with Keys, keys.KeyChecks = server_keys()

fn get_trails(path: Str) -> List<Trail> {
  json.decode<List<Trail>>(admin().get(path).json_at("trails"))
}

// `all_signs` is what a stranger would see, under the assumptions in `query`.
fn expect_surveys(
  edit rng: random.Rng,
  recorded: Recorded,
  all_signs: [Signs],
  query: Str,
  percent: Int,
) {
  survey = admin().get("/survey?{query}")
  expect survey.int_at("destinations.size") == all_signs.size

  for destination, signs in all_signs {
    id = recorded.destination_ids[destination]
    found = get_trails("/destinations/{id}/trails?{query}")
    starts = recorded.starts(signs)
    expect found.size == starts.size
    for at, trail in found { recorded.expect_trail(trail, signs, starts[at], percent) }

    expect get_trails("/destinations/{id}/trails?only_problems=true&{query}")
      == found.filter(trail => trail.metres is none or trail.is_long_detour)

    tally = json.object()
      .put("id", id)
      .put("name", "D{destination}")
      .put("complete", found.count(trail => trail.outcome == "complete"))
      .put("stops", found.count(trail => trail.outcome == "stops"))
      .put("circles", found.count(trail => trail.outcome == "circles"))
      .put("long_detours", found.count(trail => trail.is_long_detour))
    expect survey.json_at("destinations.{destination}") == tally.finish()

    start = rng.below(recorded.junction_ids.size)
    walk = admin().get("/destinations/{id}/trails/{recorded.junction_ids[start]}?{query}")
    recorded.expect_trail(json.decode<Trail>(walk.json_at("trail")), signs, start, percent)
    expect json.decode<List<Step>>(walk.json_at("steps")) == recorded.steps(signs, start)
  }
}

test "a drawn town's trails are the model's, with and without its reported arms" (seed: u64) {
  set_time_limit(5m)
  with_server(() => {
    var rng = random.new(seed +% 1)
    recorded = recording.record(edit rng, random_puzzle(seed, 8, 3))

    ann = add_volunteer("ann")
    var unreported = copy recorded.puzzle.signs
    for (destination, junction), arm_id in recorded.arm_ids {
      if rng.below(2) == 0 { continue }
      report_id =
        recording.id_of(ann.post("/reports", json.object().put("arm_id", arm_id).finish()))
      if rng.below(3) == 0 {
        expect admin().post("/reports/{report_id}/dismiss", "").status() == 204
      } else {
        _ = unreported[destination].arms.swap_remove(junction)
      }
    }

    expect_surveys(edit rng, recorded, recorded.puzzle.signs, "", 150)
    percent = 100 + 50 * rng.below(4)
    expect_surveys(
      edit rng,
      recorded,
      unreported,
      "trust_reports=true&detour_percent={percent}",
      percent,
    )
  })
}

// The ones that have a reason, in the order sent.
fn with_reasons<T: Copy>(sent: [T], reasons: [Text?]) -> List<(T, Str)> {
  var skipped = List<(T, Str)>()
  for at, reason in reasons {
    if reason is some(why) { skipped.push((sent[at], why)) }
  }

  skipped
}

// Sends the changes, which have to be saved exactly if the model finds no harm in them. With
// `skip_unfit` only a mistake is refused, and whatever isn't skipped has to be harmless.
fn expect_accepting(edit recorded: Recorded, sent: Changes, skip_unfit: Bool = false) {
  arms = sent.arms.map(arm => recorded.arrow_with_ids(arm))
  turns = sent.turns.map(arm => recorded.arrow_with_ids(arm))
  posts = sent.posts.map(post => recorded.post_with_id(post))
  reply = try_accept(arms, turns, posts, skip_unfit)

  mistake = status_of_mistake(recorded.puzzle, sent, skip_unfit)
  skips = skip_unfit and mistake is none
  reasons = if skips { reasons_to_skip(recorded.puzzle, sent) } else { no_reasons(sent) }
  changes = reasons.rest(sent)
  is_otherwise_safe = score(recorded.puzzle, changes) is not none
  is_longer = is_otherwise_safe and is_lengthened_by(recorded.puzzle, changes)
  if skips or (is_otherwise_safe and not is_longer) {
    expect is_otherwise_safe and not is_longer
    expect_accepted(
      reply,
      arms: changes.arms.map(arm => recorded.arrow_with_ids(arm)),
      turns: changes.turns.map(arm => recorded.arrow_with_ids(arm)),
      posts: changes.posts.map(post => recorded.post_with_id(post)),
      skipped: with_reasons(arms, reasons.arms),
      skipped_turns: with_reasons(turns, reasons.turns),
      skipped_posts: with_reasons(posts, reasons.posts),
    )

    for at, turn in changes.turns {
      expect reply.int_at("turns.{at}.id") == recorded.arm_ids[(turn.destination, turn.junction)]
    }

    for at, arm in changes.arms {
      recorded.arm_ids[(arm.destination, arm.junction)] = reply.int_at("arms.{at}.id")
    }

    expect json.decode<List<Rescued>>(reply.json_at("rescued")) == recorded.rescued_by(changes)
    recorded.puzzle.make(changes)
  } else {
    expect reply.status() == (mistake else 409)
    expect reply.contains("lengthens_trail") == (is_longer and not skip_unfit)
  }

  saved = recorded_arms().sorted_by(arm => (arm.destination_id, arm.junction_id))
  expect saved == recorded.expected_arms() and recorded_posts() == recorded.expected_posts()
}

fn find_arrows(recorded: Recorded, listed: [client.ArrowIds], allowed: [Arrow]) -> List<Arrow> {
  listed.map(arm => {
    allowed.first_where(candidate => recorded.arrow_with_ids(candidate) == arm)
      else panic("a proposed arm can't go up")
  })
}

const two_arms = Limits { max_arms: 2 }

// Asks for two arms, which have to be the best two of those allowed. `query` asks for the rest of
// the limits.
fn propose(recorded: Recorded, query: Str, allowed: [Arrow], limits: Limits = two_arms) -> Changes {
  reply = admin().get("/proposal?max_arms=2{query}")
  changes = Changes {
    arms: find_arrows(recorded, arrows_at(reply, "arms"), allowed),
    turns: find_arrows(recorded, arrows_at(reply, "turns"), allowed),
    posts: json.decode<List<PostIds>>(reply.json_at("posts")).map(post => NewPost {
      junction: recorded.junction_ids.find(post.junction_id) else panic("a post is off the map"),
      capacity: post.capacity,
    }),
  }

  var tried = List<Arrow>()
  expect is_within(changes, limits) and reply.json_at("is_best_possible") == "true"
  expect changes.turns.map(turn => (turn.destination, turn.junction)).is_sorted()
  expect changes.posts.map(post => post.junction).is_sorted()
  expect rank(recorded.puzzle, changes) == best_rank(recorded.puzzle, edit tried, allowed, limits)
  expect json.decode<List<Rescued>>(reply.json_at("rescued")) == recorded.rescued_by(changes)
  changes
}

test "a drawn town's proposals are the best, and just the harmless arms are saved" (seed: u64) {
  set_time_limit(5m)
  with_server(() => {
    var rng = random.new(seed +% 1)
    var recorded = recording.record(edit rng, random_puzzle(seed, 8, 3))

    only = rng.below(3)
    its_own = candidates(recorded.puzzle, two_arms).filter(arm => arm.destination == only)
    _ = propose(recorded, "&destination_id={recorded.destination_ids[only]}", its_own)

    for _ in 0..2 {
      proposed = propose(recorded, "", candidates(recorded.puzzle, two_arms))
      if not proposed.arms.is_empty() {
        expect_accepting(edit recorded, Changes { arms: proposed.arms.reversed() })
      }

      for _ in 0..3 {
        expect_accepting(edit recorded, Changes { arms: recorded.puzzle.random_arms(edit rng) })
      }
    }

    expect_surveys(edit rng, recorded, recorded.puzzle.signs, "", 150)
  })
}

test "with every kind of work, a proposal is the best and just harmless changes are saved" (
  seed: u64,
) {
  set_time_limit(5m)
  with_server(() => {
    var rng = random.new(seed +% 1)
    puzzle = random_puzzle(seed, 8, 3).with_fewer_posts(edit rng).with_reports(edit rng)
    var recorded = recording.record(edit rng, puzzle)

    limits = Limits {
      max_arms: 2,
      turn_arms: true,
      max_posts: rng.below(3),
      post_capacity: 1 + rng.below(2),
    }

    query = "&turn_arms=true&max_posts={limits.max_posts}&post_capacity={limits.post_capacity}"
    proposed = propose(recorded, query, candidates(puzzle, limits), limits)
    if not proposed.arrows().is_empty() { expect_accepting(edit recorded, proposed) }

    // Most drawn changes do harm, so this sends every harmless one and only some of the others.
    for _ in 0..40 {
      changes = recorded.puzzle.random_changes(edit rng)
      if score(recorded.puzzle, changes) is not none or rng.below(4) == 0 {
        expect_accepting(edit recorded, changes)
      }
    }
  })
}

test "just the changes that don't fit or would do harm are skipped, and the rest saved" (
  seed: u64,
) {
  set_time_limit(5m)
  with_server(() => {
    var rng = random.new(seed +% 1)
    var recorded = recording.record(edit rng, random_puzzle(seed, 8, 3).with_reports(edit rng))

    for _ in 0..30 {
      // Some arms get rivals for their place, for the same destination or another.
      var sent = recorded.puzzle.random_changes(edit rng)
      for arm in sent.arrows() {
        for _ in 0..rng.below(3) { sent.arms.push(Arrow { ..arm, destination: rng.below(3) }) }
      }

      rng.shuffle(edit sent.arms)
      if status_of_mistake(recorded.puzzle, sent, skip_unfit: true) is none or rng.below(4) == 0 {
        expect_accepting(edit recorded, sent, skip_unfit: true)
      }
    }
  })
}

test "a stale proposal is accepted, whatever colleagues have done meanwhile" (seed: u64) {
  set_time_limit(5m)
  with_server(() => {
    var rng = random.new(seed +% 1)
    puzzle = random_city_centre(seed, 4, 3).with_fewer_posts(edit rng).with_reports(edit rng)
    var recorded = recording.record(edit rng, puzzle)

    limits = Limits { max_arms: 10, turn_arms: true, max_posts: 5, post_capacity: 2 }
    sent = planner.plan(puzzle.signage(), puzzle.inventory(), limits, 1000).changes
    if sent.arrows().is_empty() { return }

    for post in sent.posts {
      if rng.below(2) == 0 {
        recorded.put_up_post(NewPost { ..post, capacity: 1 + rng.below(2) })
      }
    }

    // They put up the very arm, or one for any destination that points any way.
    for arm in sent.arrows() {
      ways = puzzle.town.ways_from(arm.junction)
      other = Arrow { ..arm, destination: rng.below(3), leg: ways[rng.below(ways.size)].leg }
      match rng.below(4) {
        0 => recorded.put_up_arm(arm)
        1 => recorded.put_up_arm(other)
        else => {}
      }
    }

    // The second time, whatever was saved has been done already.
    for _ in 0..2 { expect_accepting(edit recorded, sent, skip_unfit: true) }
  })
}

test "a proposal that trusts reports is the one that staff get once they confirm them" (seed: u64) {
  set_time_limit(5m)
  with_server(() => {
    var rng = random.new(seed +% 1)
    var recorded = recording.record(edit rng, random_puzzle(seed, 8, 3))

    // An arm may have no report, dismissed ones, open ones or both.
    volunteers = [add_volunteer("ann"), add_volunteer("bo")]
    var to_confirm = Map<(Size, Size), Int>()
    for site, arm_id in recorded.arm_ids {
      for volunteer in volunteers {
        if rng.below(2) == 0 { continue }
        id = recording.id_of(
          volunteer.post("/reports", json.object().put("arm_id", arm_id).finish())
        )
        if rng.below(3) == 0 {
          expect admin().post("/reports/{id}/dismiss", "").status() == 204
        } else {
          to_confirm[site] = id
        }
      }
    }

    // By default the reports change nothing.
    _ = propose(recorded, "", candidates(recorded.puzzle, two_arms))
    for (destination, junction), _ in to_confirm {
      _ = recorded.puzzle.signs[destination].arms.swap_remove(junction)
      recorded.puzzle.room[junction] += 1
    }

    _ = propose(recorded, "&trust_reports=true", candidates(recorded.puzzle, two_arms))
    queries = ["max_arms=3", "destination_id={recorded.destination_ids[rng.below(3)]}"]
    trusting = queries.map(query => admin().get("/proposal?trust_reports=true&{query}").body)
    for _, id in to_confirm {
      expect admin().post("/reports/{id}/confirm", "").status() == 204
    }

    expect queries.map(query => admin().get("/proposal?{query}").body) == trusting
  })
}

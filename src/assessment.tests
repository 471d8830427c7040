import random
import ./harm_model { is_lengthened_by, score }
import ./puzzles { random_puzzle }
import ./towns { link }

// Visitors start at 0. Destination 0 is at junction 3, and 1 is at junction 2.
//
//     3
//     |
// 0 - 1 - 2
fn fork() -> Signage {
  Signage {
    streets: Streets(4, [link(0, 90, 1), link(1, 90, 2), link(1, 0, 3, 50)]),
    marked_starts: [0],
    signs: [Signs { goal: 3, arms: Map() }, Signs { goal: 2, arms: Map() }],
  }
}

fn east(destination: Size) -> Arrow { Arrow { destination, junction: 1, leg: 2 } }
fn north(destination: Size) -> Arrow { Arrow { destination, junction: 1, leg: 4 } }

fn assess_arms(signage: Signage, take room: List<Size?>, take arms: List<Arrow>) -> List<Rescue> {
  assess(signage, Inventory { room }, Changes { arms })
}

test "an arm at the fork rescues the start, and isn't itself counted" {
  expect assess_arms(fork(), [0, 2, 0, 0], [north(0), east(1)])
    == [Rescue { destination: 0, start: 0, length: 150 }]
  expect assess_arms(fork(), [0, 0, 0, 0], []).is_empty()
}

test "destinations share a post's places" {
  expect assess_arms(fork(), [9, 1, 9, 9], [north(0), east(1)]) fails Harm.overfills_post
  expect assess_arms(fork(), [9, 0, 9, 9], [north(0)]) fails Harm.overfills_post
}

test "an arm mustn't turn away people who get there by keeping straight on" {
  expect assess_arms(fork(), [0, 2, 0, 0], [north(0), north(1)]) fails Harm.breaks_trail
}

test "an arm mustn't begin a broken trail" {
  expect assess_arms(fork(), [0, 2, 0, 0], [east(0)]) fails Harm.leads_nowhere
}

test "an arm mustn't point along a walkway that's somewhere else" {
  elsewhere = Arrow { ..north(0), junction: 0 }
  expect assess_arms(fork(), [9, 9, 9, 9], [elsewhere]) fails Harm.wrong_walkway

  inward = Arrow { ..north(0), leg: 5 }
  expect assess_arms(fork(), [9, 9, 9, 9], [inward]) fails Harm.wrong_walkway
}

test "an arm mustn't replace one that's up, or another new one" {
  expect assess_arms(fork(), [9, 9, 9, 9], [east(0), north(0)]) fails Harm.already_signed

  var signed = fork()
  signed.signs[0].arms[1] = 2
  expect assess_arms(signed, [9, 9, 9, 9], [north(0)]) fails Harm.already_signed
}

test "a longer trail is only the reason if the arms do no other harm, to any destination" {
  // From 3 the way bends round to 2, so an arm that points north only lengthens the walk there.
  signage = Signage {
    streets: Streets(5, [
      link(0, 90, 1),
      link(1, 90, 2),
      link(1, 0, 3),
      link(3, 135, 2),
      link(1, 180, 4),
    ]),
    marked_starts: [],
    signs: List.filled(2, Signs { goal: 2, arms: Map() }),
  }

  room = List<Size?>.filled(5, 9)
  (longer, other) = each((0, 1), (1, 0))
  south = Arrow { destination: other, junction: 1, leg: 8 }
  at_goal = Arrow { destination: other, junction: 2, leg: 3 }
  expect assess_arms(signage, room, [north(longer), east(other)]) fails Harm.lengthens_trail
  expect assess_arms(signage, room, [north(longer), south]) fails Harm.breaks_trail
  expect assess_arms(signage, room, [north(longer), at_goal]) fails Harm.leads_nowhere
}

test "a turn needs a recorded arm with no open report, and no free place" {
  full = Inventory { room: [0, 0, 0, 0] }
  turn = Changes { turns: [north(0)] }
  expect assess(fork(), full, turn) fails Harm.no_such_arm

  var signed = fork()
  signed.signs[0].arms[1] = 2
  expect assess(signed, full, turn).map(rescue => rescue.start) == [0, 1]
  expect assess(signed, full, Changes { turns: [east(0)] }) fails Harm.already_turned
  expect assess(signed, full, Changes { turns: [north(0), north(0)] }) fails Harm.already_turned

  var doubted = copy full
  doubted.reported.add((0, 1))
  expect assess(signed, doubted, turn) fails Harm.arm_is_reported
}

test "a new post goes where there's none, and carries from one arm up to its capacity" {
  inventory = Inventory { room: [0, none, none, none] }
  (small, large) = (NewPost { junction: 1, capacity: 1 }, NewPost { junction: 1, capacity: 2 })
  arms: List<Arrow> = [north(0), east(1)]
  expect assess(fork(), inventory, Changes { arms, posts: [large] }).size == 1

  refused: List<(List<NewPost>, Harm)> = [
    ([], :overfills_post),
    ([small], :overfills_post),
    ([small, small], :already_has_post),
    ([large, NewPost { ..large, junction: 0 }], :already_has_post),
    ([large, NewPost { ..large, junction: 2 }], :empty_post),
  ]
  for (posts, expected) in refused {
    expect assess(fork(), inventory, Changes { arms, posts }) fails harm and harm == expected
  }
}

test "any changes at all are passed or refused as the model says" (seed: u64) {
  var rng = random.new(seed +% 1)
  puzzle = random_puzzle(seed, 7).with_reports(edit rng)
  (signage, inventory) = (puzzle.signage(), puzzle.inventory())
  for _ in 0..30 {
    for changes in [
      Changes { arms: puzzle.random_arms(edit rng) },
      puzzle.random_changes(edit rng),
    ] {
      match score(puzzle, changes) {
        some(_) if is_lengthened_by(puzzle, changes) =>
          expect assess(signage, inventory, changes) fails Harm.lengthens_trail
        some(rescued) => expect assess(signage, inventory, changes).size == rescued
        none => expect assess(signage, inventory, changes) fails harm and harm != :lengthens_trail
      }
    }
  }
}

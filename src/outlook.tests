import ./towns { link }

// The goal is 6, and only 2 and 4 have posts. The trails from 0 and 3 need an arm on both.
//
//     5 - 4 - 6
//         |
// 0 - 1 - 2 - 3
fn outlook(at_4: Slot, arms_left: Size, posts_left: Size = 0) -> Outlook {
  map = Streets(7, [
    link(0, 90, 1),
    link(1, 90, 2),
    link(2, 90, 3),
    link(2, 0, 4),
    link(5, 90, 4),
    link(4, 90, 6),
  ])
  slots: [Slot; 7] = [:closed, :closed, :open, :closed, at_4, :closed, :closed]
  Outlook(map, Signs { goal: 6, arms: Map() }, [0, 3], slots, arms_left, posts_left)
}

test "a chain bridges two forks, if there are arms and posts enough" {
  expect outlook(:open, 2).best_chain == Chain { rescues: 2, arms: 2, length: 200, last_arm: 4 }
  expect outlook(:open, 2).gains == [2]
  expect outlook(:open, 1).best_chain is none and outlook(:open, 1).gains.is_empty()
  expect outlook(:closed, 2).best_chain is none
}

test "a chain only crosses a bare fork if there's a new post to spare" {
  expect outlook(:bare, 2).best_chain is none
  expect outlook(:bare, 2, 1).best_chain
    == Chain { rescues: 2, arms: 2, posts: 1, length: 200, last_arm: 4 }
}

test "once a chain's last arm is chosen, it needs one fewer" {
  expect outlook(:chosen, 1).rescued == 0
  expect outlook(:chosen, 1).best_chain == Chain { rescues: 2, arms: 1, length: 200, last_arm: 2 }
}

test "gains come largest first, and stop at the trails that are in reach" {
  chains = [2, 4, 1, 3].map(rescues => Chain { rescues, arms: 1, length: 1, last_arm: 0 })
  expect gains(chains, 8, 3) == [4, 3, 1] and gains(chains, 8, 0).is_empty()
}

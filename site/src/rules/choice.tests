const planner = Weights { walk_now: 2, walk_later: 9, crowd: 1 }
const stroller = Weights { walk_now: 9, walk_later: 2, crowd: 1 }
const loner = Weights { walk_now: 1, walk_later: 2, crowd: 15 }

fn empty_platform(standing_at: Along, exits: List<Along>) -> Outlook {
  require exits.size > 0

  Outlook { standing_at, exits, crowding: [0; door_count] }
}

test "a cost is each weight times what it weighs" {
  var outlook = empty_platform(10, [70])
  outlook.crowding[3] = 7
  expect cost(planner, outlook, 3) == Cost { walk_now: 36, walk_later: 378, crowd: 7 }
}

test "three riders who see the same platform choose three different doors" {
  outlook = Outlook { standing_at: 4, exits: [76], crowding: [9, 9, 9, 9, 1, 9, 9, 9, 9, 9] }
  expect choose(stroller, outlook).door == 0
  expect choose(loner, outlook).door == 4
  expect choose(planner, outlook).door == 9
}

test "a planner aims for the handier of two staircases" {
  expect choose(planner, empty_platform(60, [12, 68])).door == 8
  expect choose(planner, empty_platform(20, [12, 68])).door == 1
}

test "a big enough crowd drives even a planner from the best door" {
  var outlook = empty_platform(76, [76])
  outlook.crowding[9] = 87
  expect choose(planner, outlook).door == 9
  outlook.crowding[9] = 89
  expect choose(planner, outlook).door == 8
}

test "a tie goes to the first door" { expect choose(planner, empty_platform(40, [40])).door == 4 }

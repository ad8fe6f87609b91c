// How a rider chooses a door.
import ./sizes { Along, Door, door_count, door_position }

// Nobody is wholly indifferent to anything, so a weight is never 0.
pub type Weight = Int where 1 <= it <= 20

// How much a rider minds each pace on this platform, each pace on the one where they'll get off,
// and each unit of crowding.
pub data Weights { walk_now: Weight, walk_later: Weight, crowd: Weight }

// What a rider knows when they choose. They'll leave the far platform by the nearest of `exits`.
pub data Outlook { standing_at: Along, exits: List<Along>, crowding: [u16; door_count] }
  where exits.size > 0

pub data Cost { walk_now: Size, walk_later: Size, crowd: Size }

pub fn Cost.total(self) -> Int { @walk_now + @walk_later + @crowd }

// The cost of boarding at a door and leaving by one particular exit.
spec fn trip_cost(weights: Weights, outlook: Outlook, door: Door, exit: Along) -> Int {
  weights.walk_now * (door_position(door) - outlook.standing_at).abs()
    + weights.walk_later * (door_position(door) - exit).abs()
    + weights.crowd * outlook.crowding[door]
}

pub fn cost(weights: Weights, outlook: Outlook, door: Door) -> Cost {
  claim every exit in outlook.exits { result.total() <= trip_cost(weights, outlook, door, exit) }
  claim any exit in outlook.exits { result.total() == trip_cost(weights, outlook, door, exit) }

  Cost {
    walk_now: weights.walk_now * outlook.walk_now(door),
    walk_later: weights.walk_later * outlook.walk_later(door),
    crowd: weights.crowd * Int(outlook.crowding[door]),
  }
}

fn Outlook.walk_now(self, door: Door) -> Along { paces_to(door, @standing_at) }

fn Outlook.walk_later(self, door: Door) -> Along {
  var shortest = paces_to(door, @exits[0])
  for exit in @exits { shortest = min(shortest, paces_to(door, exit)) }
  shortest
}

fn paces_to(door: Door, place: Along) -> Along { (door_position(door) - place).abs() }

// A door, with the reasons for it. Other modules can only get one from `choose`.
pub type Choice {
  pub readonly weights: Weights,
  pub readonly outlook: Outlook,
  pub readonly door: Door,
}
  claim every other in 0..door_count {
    cost(@weights, @outlook, @door).total() <= cost(@weights, @outlook, other).total()
  }

// Of doors that cost the same, this takes the first.
pub fn choose(weights: Weights, take outlook: Outlook) -> Choice {
  claim result.weights == weights and result.outlook == outlook

  // Whatever their weights, nobody passes up a door that's better in one way and worse in none.
  claim every other in 0..door_count { not is_plainly_better(outlook, other, result.door) }

  var best: Door = 0
  for door in 1..door_count {
    if cost(weights, outlook, door).total() < cost(weights, outlook, best).total() { best = door }
  }

  prove every other in 0..door_count { not is_plainly_better(outlook, other, best) } by {
    better_is_cheaper(weights, outlook, other, best)
  }

  Choice { weights, outlook, door: best }
}

spec fn is_plainly_better(outlook: Outlook, door: Door, than: Door) -> Bool {
  now = outlook.walk_now(than) - outlook.walk_now(door)
  later = outlook.walk_later(than) - outlook.walk_later(door)
  crowd = Int(outlook.crowding[than]) - Int(outlook.crowding[door])
  now >= 0 and later >= 0 and crowd >= 0 and now + later + crowd > 0
}

// This is why no weight may be 0.
proof fn better_is_cheaper(weights: Weights, outlook: Outlook, door: Door, than: Door) {
  claim if is_plainly_better(outlook, door, than) {
    cost(weights, outlook, door).total() < cost(weights, outlook, than).total()
  }
}

// The people who ride the subway.
import shading { Vec2, mix, random, vec2 }
import ./choice { Choice, Outlook, Weights }
import ./city { Place }
import ./routes { Heading, Leg, Rerouting }
import ./site { platform_edge }
import ./sizes { Along, Door, door_position, platform_length }
import ./stop { Stop }

// A door passes someone on each beat, and a slow page may show as little as 0.2 seconds of one. At
// this many paces a second, that's long enough to get out from the far corner of a car.
const doorway_speed: F32 = 60

// `at` is a point on the platform. Aboard, it's where they'd be if the train stood at one.
pub data Rider { id: Int, weights: Weights, destination: Place, at: Vec2 = Vec2.zero() }

// They're the same person, with the same weights and destination, wherever they are now.
pub spec fn Rider.is_still(self, before: Rider) -> Bool {
  @id == before.id and @weights == before.weights and @destination == before.destination
}

// A rider who has settled on a train and a door. They `must_plan` afresh if the rest of their
// journey needed a line that has closed since.
pub type Passenger {
  pub readonly rider: Rider,
  pub readonly leg: Leg,
  pub readonly choice: Choice,
  pub readonly must_plan: Bool = false,
}
  // They chose by their own weights.
  claim @choice.weights == @rider.weights
  claim @leg.suits(@rider.destination)
  claim not @must_plan or @leg.leaves_by != :street
  claim every method { @rider.is_still(old @rider) }

pub fn Passenger.new(take rider: Rider, leg: Leg, take outlook: Outlook) -> Passenger {
  proved require leg.suits(rider.destination)

  Passenger { rider, leg, choice: choice.choose(rider.weights, outlook) }
}

// Their door was chosen for all of the ways out that they could take at the far end, and no others.
pub spec fn Passenger.knows_exits(self, stops: [Stop]) -> Bool {
  are_exits_for(@leg, @choice.outlook.exits, stops)
}

pub spec fn are_exits_for(leg: Leg, exits: [Along], stops: [Stop]) -> Bool {
  opaque
  any far in stops {
    far.place == leg.gets_off_at and exits == far.exits(leg.leaves_by)
  }
}

pub fn Passenger.hear(edit self, change: Rerouting) {
  if change.spoils(@leg.gets_off_at, @leg.leaves_by, @rider.destination) { @must_plan = true }
}

pub fn Passenger.walk(edit self, goal: Vec2, seconds: F32) -> ignorable Bool {
  @rider.walk(goal, seconds)
}

pub fn Passenger.pass_door(edit self, goal: Vec2, seconds: F32) { @rider.pass_door(goal, seconds) }

// How far along the platform they are, to the nearest pace.
pub fn Rider.along(self) -> Along { @at.x.round().to_int_clamped(0, platform_length) }

// Takes a step toward a point, and returns whether they're there.
pub fn Rider.walk(edit self, goal: Vec2, seconds: F32) -> ignorable Bool {
  @step_toward(goal, mix(10, 14, random(@id)) * seconds)
}

// Someone whose turn at a door has come hurries through it.
pub fn Rider.pass_door(edit self, goal: Vec2, seconds: F32) {
  _ = @step_toward(goal, doorway_speed * seconds)
}

fn Rider.step_toward(edit self, goal: Vec2, stride: F32) -> Bool {
  distance = (goal - @at).length()
  @at = if distance <= stride { goal } else { @at.mix(goal, stride / distance) }
  distance <= stride
}

// The sign of y on the side of the platform where these trains stand.
pub fn side_of(heading: Heading) -> F32 {
  if heading == :onward { 1 } else { -1 }
}

// The point on the platform's edge where a door opens.
pub fn sill(door: Door, side: F32) -> Vec2 { vec2(F32(door_position(door)), platform_edge * side) }

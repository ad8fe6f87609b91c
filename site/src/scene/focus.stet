// What's picked out while a person points at a staircase or a passage.
import ../rules/city { LineId, Place }
import ../rules/leaver { Leaver }
import ../rules/plan { Plan, WayId }
import ../rules/rider { Passenger }
import ../rules/sizes { door_position }
import ../rules/stop { Outlet, Stop, Way }

pub data Focus { stop: Stop, way: Way }

pub fn Focus.on(plan: Plan, id: WayId) -> Focus? {
  Focus { stop: try plan.stop(id.line, id.place), way: try plan.way(id) }
}

// Whether this passenger will leave by the way, once they've got off by their door.
pub fn Focus.awaits(self, line: LineId, passenger: Passenger) -> Bool {
  leg = passenger.leg
  @is_way_out(line, leg.gets_off_at, leg.leaves_by, F32(door_position(passenger.choice.door)))
}

pub fn Focus.is_goal_of(self, line: LineId, leaver: Leaver) -> Bool {
  @is_way_out(line, leaver.place, leaver.leaves_by, leaver.along())
}

fn Focus.is_way_out(self, line: LineId, place: Place, outlet: Outlet, from: F32) -> Bool {
  line == @stop.line and place == @stop.place and @stop.nearest_way(outlet, from) == @way.at
}

// What's picked out while a person points at a staircase or a passage.
import ../rules/city { LineId }
import ../rules/plan { Plan, WayId }
import ../rules/rider { Passenger }
import ../rules/stop { Way }

pub data Focus { id: WayId, way: Way }

pub fn Focus.on(plan: Plan, id: WayId) -> Focus? { Focus { id, way: try plan.way(id) } }

// Whether this passenger has chosen their door with the way in mind.
pub fn Focus.sways(self, line: LineId, passenger: Passenger) -> Bool {
  line == @id.line
    and passenger.leg.gets_off_at == @id.place
    and passenger.leg.leaves_by == @way.leads_to
}

// Someone on their way off a platform. Nobody can be sent to the street without a cause.
import shading { abs, sign, vec2 }
import ./city { Place }
import ./rider { Passenger, Rider, sill }
import ./routes { Rerouting, Routes }
import ./site { platform_edge }
import ./sizes { Door, door_position }
import ./stop { Outlet, Stop }
import ./waiter { Waiter, patience }

// Why someone is leaving, with the evidence for it.
pub type Cause = got_off | changing_lines | gave_up(ProofOnly<Waiter>) | no_route(ProofOnly<Routes>)

// How someone's journey ended.
pub type Ending = arrived | gave_up | cut_off

// They `must_plan` afresh if their journey needed a line that has closed.
pub type Leaver {
  pub readonly rider: Rider,
  pub readonly place: Place,
  pub readonly leaves_by: Outlet,
  pub readonly door: Door = 0,
  pub readonly must_plan: Bool = false,
  cause: Cause,
}
  claim @leaves_by != :street or may_go_out(@rider, @place, @cause)
  // Anyone who's making for the street carries on.
  claim @leaves_by != :street or not @must_plan
  claim every method { @place == old @place and @leaves_by == old @leaves_by }
  claim every method { @rider.is_still(old @rider) }

// They've arrived, or three full cars have left them behind, or no line there will help.
pub spec fn may_go_out(rider: Rider, place: Place, cause: Cause) -> Bool {
  match cause {
    :got_off => place == rider.destination
    :changing_lines => false
    :gave_up(waiter) => waiter.passenger.rider.id == rider.id and waiter.missed_trains >= patience
    :no_route(routes) => routes.has_none(place, rider.destination)
  }
}

pub fn Leaver.off_train(take passenger: Passenger, place: Place) -> Leaver {
  proved require passenger.leg.gets_off_at == place
  claim identical(result.rider, passenger.rider) and result.must_plan == passenger.must_plan

  Passenger { rider, leg, choice, must_plan } = passenger
  Leaver { rider, place, leaves_by: leg.leaves_by, door: choice.door, must_plan, cause: :got_off }
}

pub fn Leaver.on_foot(take rider: Rider, place: Place, leaves_by: Outlet, cause: Cause) -> Leaver {
  proved require leaves_by != :street or may_go_out(rider, place, cause)

  Leaver { rider, place, leaves_by, cause }
}

// How someone who's making for the street is counted, once they're up the stairs.
pub fn Leaver.ending(self) -> Ending {
  proved require @leaves_by == :street
  claim if result == :arrived { @place == @rider.destination }
  claim (result == :gave_up) == (@cause is :gave_up(_))
  claim (result == :cut_off) == (@cause is :no_route(_))

  match @cause {
    :got_off => :arrived
    :gave_up(_) => :gave_up
    :no_route(_) => :cut_off
    :changing_lines => panic("that's no cause to make for the street")
  }
}

pub fn Leaver.hear(edit self, change: Rerouting) {
  if change.spoils(@place, @leaves_by, @rider.destination) { @must_plan = true }
}

// Someone who's getting off a train goes through its door first.
pub fn Leaver.is_ready_to_plan(self) -> Bool { @must_plan and not @is_in_car() }

fn Leaver.is_in_car(self) -> Bool { abs(@rider.at.y) > platform_edge }

// How far along the platform they are, or will be once they've stepped onto it.
pub fn Leaver.along(self) -> F32 {
  if @is_in_car() { F32(door_position(@door)) } else { @rider.at.x }
}

// Returns whether they've reached the way.
pub fn Leaver.walk_out(edit self, stop: Stop, seconds: F32) -> Bool {
  proved require stop.place == @place

  if @is_in_car() {
    @rider.pass_door(sill(@door, sign(@rider.at.y)), seconds)
    return false
  }

  if @must_plan { return false }
  way = stop.nearest_way(@leaves_by, @rider.at.x) else panic("if it had gone, they'd have to plan")
  @rider.walk(vec2(F32(way), 0), seconds)
}

// Someone on their way off a platform. Nobody can be sent to the street without a cause.
import shading { abs, sign, vec2 }
import ./city { LineId, Place }
import ./rider { Passenger, Rider, sill }
import ./routes { Routes }
import ./site { platform_edge }
import ./sizes { Door, door_position }
import ./stop { Outlet, Stop }
import ./waiter { Waiter, patience }

// Why someone is leaving, with the evidence for it.
pub type Cause = got_off | gave_up(Waiter) | no_route(LineId, Routes) | no_passage(LineId, Stop)

pub type Leaver {
  pub readonly rider: Rider,
  pub readonly place: Place,
  pub readonly leaves_by: Outlet,
  pub readonly door: Door = 0,
  cause: ProofOnly<Cause>,
}
  claim @leaves_by != :street or may_go_out(@rider, @place, @cause)

// They've arrived, or three full cars have left them behind, or no line there will help.
pub spec fn may_go_out(rider: Rider, place: Place, cause: Cause) -> Bool {
  match cause {
    :got_off => place == rider.destination
    :gave_up(waiter) => waiter.passenger.rider.id == rider.id and waiter.missed_trains >= patience
    :no_route(_, routes) => every line: LineId { routes.leg(line, place, rider) is none }
    :no_passage(_, _) => false
  }
}

pub fn Leaver.off_train(take passenger: Passenger, place: Place) -> Leaver {
  proved require passenger.leg.gets_off_at == place

  Passenger { rider, leg, choice } = passenger
  Leaver { rider, place, leaves_by: leg.leaves_by, door: choice.door, cause: proof_only(:got_off) }
}

pub fn Leaver.to_street(take rider: Rider, place: Place, cause: ProofOnly<Cause>) -> Leaver {
  proved require may_go_out(rider, place, cause)

  Leaver { rider, place, leaves_by: :street, cause }
}

fn Leaver.is_in_car(self) -> Bool { abs(@rider.at.y) > platform_edge }

// How far along the platform they are, or will be once they've stepped onto it.
pub fn Leaver.along(self) -> F32 {
  if @is_in_car() { F32(door_position(@door)) } else { @rider.at.x }
}

// Returns whether they've reached the way. If their passage has been closed, they take the stairs.
pub fn Leaver.walk_out(edit self, stop: Stop, seconds: F32) -> Bool {
  proved require stop.place == @place
  claim @place == old @place
  claim @leaves_by == old @leaves_by or stop.exits(old @leaves_by).is_empty()

  if @is_in_car() {
    @rider.pass_door(sill(@door, sign(@rider.at.y)), seconds)
    return false
  }

  if @leaves_by is :line(to) and stop.nearest_way(@leaves_by, @rider.at.x) is none {
    (@leaves_by, @cause) = (:street, proof_only(:no_passage(to, stop)))
  }

  way = stop.nearest_way(@leaves_by, @rider.at.x) else panic("every platform has a staircase")
  @rider.walk(vec2(F32(way), 0), seconds)
}

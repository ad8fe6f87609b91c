// Finding one rider among the crowd.
import shading { Vec2 }
import ./car { position_aboard }
import ./city { LineId, Place }
import ./line { Line }
import ./rider { Passenger, Rider }
import ./stop { Outlet }
import ./subway { Subway }

pub type Activity =
  | walking_to_door(Place, Passenger)
  | waiting(Place, Passenger)
  | riding(Passenger)
  | leaving(Place, Outlet)
  | crossing(Place)

// `at` is on the map. Someone in a passage has the `line` that they're making for.
pub data Sighting { rider: Rider, line: LineId, at: Vec2, activity: Activity }

// Everyone who's in the subway and passes the test.
pub fn find(subway: Subway, is_wanted: fn(Rider) -> Bool) -> List<Sighting> {
  var found = List<Sighting>()
  for line in subway.lines {
    found.append(on_platforms(line, is_wanted))
    found.append(on_trains(line, is_wanted))
  }

  for crossing in subway.crossings.filter(it => is_wanted(it.rider)) {
    at = subway.position_of(crossing) else continue
    found.push(Sighting {
      rider: crossing.rider,
      line: crossing.to,
      at,
      activity: :crossing(crossing.place),
    })
  }

  found
}

fn on_platforms(line: Line, is_wanted: fn(Rider) -> Bool) -> List<Sighting> {
  var found = List<Sighting>()
  for index, platform in line.platforms {
    (site, place) = (line.stops[index].site, platform.place)
    for waiter in platform.waiting.filter(it => is_wanted(it.passenger.rider)) {
      passenger = waiter.passenger
      activity: Activity = if waiter.in_place {
        :waiting(place, passenger)
      } else {
        :walking_to_door(place, passenger)
      }

      found.push(Sighting {
        rider: passenger.rider,
        line: line.id,
        at: site.to_map(passenger.rider.at),
        activity,
      })
    }

    for leaver in platform.leaving.filter(it => is_wanted(it.rider)) {
      activity = Activity.leaving(place, leaver.leaves_by)
      found.push(Sighting {
        rider: leaver.rider,
        line: line.id,
        at: site.to_map(leaver.rider.at),
        activity,
      })
    }
  }

  found
}

fn on_trains(line: Line, is_wanted: fn(Rider) -> Bool) -> List<Sighting> {
  var found = List<Sighting>()
  for train in line.trains {
    for number, carriage in train.cars {
      for passenger in carriage.passengers.filter(it => is_wanted(it.rider)) {
        at = position_aboard(line.car_site(train, number), passenger)
        found.push(Sighting {
          rider: passenger.rider,
          line: line.id,
          at,
          activity: :riding(passenger),
        })
      }
    }
  }

  found
}

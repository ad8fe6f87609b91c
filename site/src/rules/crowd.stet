// The people of a trial. They're drawn with no thought of any layout, so every layout gets the
// same.
import ./city { Place }
import ./demand { Demand, Period, Temper }
import ./rider { Rider }

// A trial always moves in ticks of a tenth of a second, whatever the page's pace or frame rate.
pub const tick_seconds: F32 = 0.1

// People set out for 150 seconds.
pub const setting_out_ticks = 1500

const seed = 1

pub data Trip { tick: Int, from: Place, rider: Rider }

// The trips are in the order that they begin. A rider's id is their position in the list, and it
// settles their walking pace and their ties.
pub fn draw(period: Period, only: Temper?) -> List<Trip> {
  claim every id, trip in result { trip.rider.id == id and trip.from != trip.rider.destination }
  claim every trip in result { 0 <= trip.tick < 1500 }

  var demand = Demand(seed), trips = List<Trip>()
  demand.begin(period)
  demand.only = only
  for tick in 0..setting_out_ticks {
    for from in Place.all {
      rider = demand.rider_from(from, tick_seconds, trips.size) else continue
      if rider.destination != from { trips.push(Trip { tick, from, rider }) }
    }
  }

  trips
}

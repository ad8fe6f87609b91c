import ./city { LineId }
import ./helpers { exchange_stairs, run_with_demand, with_exits_well_placed, with_relief_line }
import ./opening
import ./routes { Heading }

fn loads_leaving(subway: Subway, id: LineId, place: Place, heading: Heading) -> [F32; 5] {
  line = subway.line(id) else panic("the line is open")
  line.platforms[line.find(place) else panic("it calls there")].usual(heading).loads
}

test "weights are drawn to suit their temper" (seed: u8, temper: Temper) {
  var demand = Demand(seed)
  expect temper_of(demand.weights_for(temper)) == temper
}

// The loads on the two tracks between Millfield and Union Square: toward town, and away from it.
fn tide(subway: Subway) -> (F32, F32) {
  inward = loads_leaving(subway, :red, :millfield, :onward)
  (total(inward), total(loads_leaving(subway, :red, :union_square, :back)))
}

test "trains leave the suburbs full in the morning, and reach them full in the evening" {
  var demand = Demand(1), subway = Subway(opening.layout())
  run_with_demand(edit subway, edit demand, 140s)
  expect tide(subway).0 > 2 * tide(subway).1
  demand.begin(:evening)
  run_with_demand(edit subway, edit demand, 140s)
  expect tide(subway).1 > 2 * tide(subway).0
}

fn total(loads: [F32; 5]) -> F32 { loads[0] + loads[1] + loads[2] + loads[3] + loads[4] }

// Alder Hill is three stations from Exchange, and nothing else differs between the two runs.
test "moving the stairs at Exchange moves the crush on trains that leave Alder Hill" {
  var shares = List<F32>()
  for at in [76, 14] {
    var drawn = opening.layout()
    drawn.move_way(exchange_stairs, at)
    var demand = Demand(1), subway = Subway(drawn)
    run_with_demand(edit subway, edit demand, 140s)
    loads = loads_leaving(subway, :red, :alder_hill, :onward)
    shares.push(loads[4] / total(loads))
  }

  expect shares[0] > shares[1] + 0.1
}

// How many the Red line leaves behind each minute, on average, once a long morning has settled.
fn left_behind(edit demand: Demand, edit subway: Subway) -> F32 {
  var sum: F32 = 0
  for round in 0..44 {
    demand.begin(:morning)
    run_with_demand(edit subway, edit demand, 10s)
    if round >= 14 { sum += subway.lines[0].left_behind }
  }

  sum / 30
}

// These are README.md's figures, which are for this one crowd.
test "the Red line leaves about 220 behind a minute, and about 35 with its exits well placed" {
  set_time_limit(120s)
  var demand = Demand(1), subway = Subway(opening.layout())
  expect 200 < left_behind(edit demand, edit subway) < 240
  subway.take_up(with_exits_well_placed(opening.layout()))
  expect 25 < left_behind(edit demand, edit subway) < 45
}

test "with a second line beside it, the Red line leaves about 35 behind a minute" {
  set_time_limit(120s)
  var demand = Demand(1), subway = Subway(with_relief_line())
  expect 25 < left_behind(edit demand, edit subway) < 45
}

test "the morning's crowd comes down both of a station's staircases, and aims for both of another's" {
  var drawn = opening.layout()
  for place in [Place.alder_hill, :exchange] { drawn.add_staircase(:red, place) }
  var demand = Demand(1), subway = Subway(drawn), came = List<F32>(), going = List<Int>()
  for _ in 0..10 {
    run_with_demand(edit subway, edit demand, 6s)
    for waiter in subway.lines[0].platforms[0].waiting.filter(it => it.missed_trains == 0) {
      came.push(waiter.set_out_from.x)
      leg = waiter.passenger.leg
      if leg.gets_off_at == :exchange and leg.leaves_by == :street {
        going.push(waiter.passenger.choice.door)
      }
    }
  }

  for stairs in [F32(12), 76] { expect 3 * came.count(x => x == stairs) > came.size }
  expect 4 * going.count(door => door <= 2) > going.size
    and 4 * going.count(door => door >= 8) > going.size
}

test "the day comes round again, and the crowd doesn't pile up" {
  var demand = Demand(1), subway = Subway(opening.layout())
  for period in Period.all[..] + Period.all {
    run_with_demand(edit subway, edit demand, 75s)
    expect demand.period == period and 200 < subway.entered - subway.counted_out() < 1500
    run_with_demand(edit subway, edit demand, 75s)
  }
}

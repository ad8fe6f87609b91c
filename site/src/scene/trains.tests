import ../rules/city { LineId }
import ../rules/demand { Demand }
import ../rules/helpers { opening_subway, relief_line, run_with_demand }

const red = shading.srgb(0xff3d2e)

fn is_reddest(body: Body) -> Bool { (body.color.g - red.g).abs() < 0.001 and body.crush == 1 }

test "a relief line's small cars are at their reddest with 14 aboard, and Green's with 18" {
  set_time_limit(120s)
  var subway = opening_subway(), drawn = copy subway.plan, demand = Demand(1)
  drawn.flip_cars(drawn.open_line(relief_line))
  subway.take_up(drawn)
  drawn.close_line(:red)
  subway.take_up(drawn)
  var reddest_with = Set<(LineId, Int)>()
  for _ in 0..1200 {
    run_with_demand(edit subway, edit demand, 100ms)
    for line in subway.lines {
      for train in line.trains.filter(it => it.dwell is none) {
        for number, body in bodies(line, train) {
          expect body.is_small == (line.id == :violet)
          if is_reddest(body) { reddest_with.add((line.id, train.cars[number].load())) }
        }
      }
    }
  }

  expect reddest_with.has((:violet, 14)) and reddest_with.has((:green, 18))
  for (line, load) in reddest_with {
    expect load == if line == :violet { 14 } else { 18 }
  }
}

test "a car that's too full to be small yet is drawn as a usual one, in red" {
  var subway = opening_subway(), drawn = copy subway.plan, too_full = 0
  drawn.flip_cars(:red)
  subway.take_up(drawn)
  for train in subway.lines[0].trains {
    for number, body in bodies(subway.lines[0], train) {
      load = train.cars[number].load()
      expect body.is_small == (load <= 14) and is_reddest(body) == (load >= 14)
      too_full += Int(load > 14)
    }
  }

  expect too_full > 0
}

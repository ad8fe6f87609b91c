import shading { vec2 }
import ./choice { Weights }
import ./helpers { planner }
import ./opening

const tick: F32 = 1.0 / 30.0

fn red_line() -> Line { Line(opening.layout().stops_of(:red)) }

fn send(edit line: Line, from: Place, to: Place, count: Int, weights: Weights = planner) {
  routes = Routes.of(opening.layout())
  for id in 0..count {
    rider = Rider { id, weights, destination: to, at: vec2(12, 0) }
    line.admit(line.find(from) else panic("it's on the line"), rider, routes)
  }
}

fn run_line(edit line: Line, seconds: Int) -> List<Leaver> {
  var gone = List<Leaver>()
  for _ in 0..seconds * 30 { gone.append(line.step(tick)) }
  gone
}

test "riders are carried both ways, and leave by the stairs or the passage that they need" {
  var line = red_line()
  send(edit line, :alder_hill, :old_market, 1)
  send(edit line, :stadium, :northgate, 1)
  ends = run_line(edit line, 90).map(it => (it.place, it.leaves_by))
  expect ends.size == 2 and line.in_stations() + line.on_trains() == 0
  expect ends.has((:old_market, :street)) and ends.has((:union_square, :line(:blue)))
}

// The time from when the first train with anyone on it stopped until it left, in seconds.
fn first_stand(edit line: Line) -> F32 {
  var stood: F32 = 0
  loop {
    _ = line.step(tick)
    train = line.trains.first_where(it => it.berth <= 1 and it.loads().sum() > 0) else continue
    if train.berth == 1 { return stood }
    stood += tick
  }
}

test "each extra person at the busiest door holds the train for 0.3 seconds" {
  var few = red_line(), many = red_line()
  _ = (run_line(edit few, 4), run_line(edit many, 4))
  send(edit few, :alder_hill, :stadium, 2)
  send(edit many, :alder_hill, :stadium, 12)
  expect (first_stand(edit many) - first_stand(edit few) - 3).abs() < 0.05
}

test "even under a crush, trains keep apart, keep moving, and turn round empty" {
  var line = red_line(), delivered = 0
  for _ in 0..20 {
    send(edit line, :alder_hill, :stadium, 25)
    for _ in 0..300 {
      delivered += line.step(tick).count(it => it.place == :stadium)
      for index, train in line.trains {
        ahead = line.trains[(index + 1) % line.trains.size]
        expect line.track.between(line.distance_of(train), line.distance_of(ahead)) > 90
        expect train.berth != 6 or train.loads().sum() == 0
      }
    }
  }

  expect delivered > 150 and line.left_behind > 0
}

test "a train draws up behind one that's held, and never touches it" {
  var line = red_line()
  for _ in 0..120 * 30 {
    if line.trains[0].dwell is none { line.run(0, tick) } else { line.stand(0, tick) }
  }

  gap = line.track.between(line.distance_of(line.trains[0]), line.distance_of(line.trains[1]))
  expect 91.9 < gap < 92.1
}

test "a platform learns a train's loads and time, and the line counts those whom it leaves" {
  var line = red_line()
  _ = run_line(edit line, 4)
  send(edit line, :alder_hill, :stadium, 25)
  while line.platforms[0].waiting.size == 25 { _ = line.step(tick) }
  while line.trains.any(it => it.berth == 0 and it.dwell is not none) { _ = line.step(tick) }
  expect line.platforms[0].waiting.size == 7 and line.left_behind == 14

  // The train before was empty, and stood for 1.3 seconds. This one stood for 6.7.
  usual = line.platforms[0].usual(:onward)
  expect usual.loads == [0, 0, 0, 0, 18 * 0.45] and (usual.seconds - 3.73).abs() < 0.05
}

test "a standing train's cars are beside their own stretch of platform, whichever way it's going" {
  var line = red_line(), seen = Set<Heading>()
  for _ in 0..600 {
    _ = line.step(tick)
    for train in line.trains.filter(it => it.dwell is not none) {
      (stop, heading) = line.call_of(train)
      seen.add(heading)
      at = line.stops[stop].site.from_map(line.car_site(train, 1).center)
      expect (at - vec2(24, if heading == :onward { 17 } else { -17 })).length() < 0.05
    }
  }

  expect seen.size == 2
}

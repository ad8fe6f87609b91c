// One running line: its platforms, its trains and everyone on them.
import shading { clamp, exp }
import ./car { CarSize }
import ./city { LineId, Place }
import ./course { Course, Intent }
import ./departure { Departure }
import ./leaver { Leaver }
import ./platform { Platform }
import ./rider { Passenger, Rider, side_of }
import ./routes { Heading, Rerouting, Routes }
import ./site { Site }
import ./sizes { CarNumber, car_count, car_length, platform_length }
import ./stop { Stop }
import ./track { Track }
import ./train { Train }

const cruising_speed: F32 = 58
const track_per_train: F32 = 370

// The middles of two trains never come closer than this.
const least_spacing: F32 = platform_length + 12

// The rate at which people are left behind is averaged over about this long.
const memory_seconds: F32 = 30

// A car's wheels are this far from its middle.
const wheelbase: F32 = 6

// There's a platform for each stop. Each train follows the next in the list, and the last follows
// the first. `left_behind` is how many people a minute find their car full.
pub type Line {
  pub readonly id: LineId,
  pub readonly stops: List<Stop>,
  pub readonly track: Track,
  pub readonly platforms: List<Platform>,
  pub readonly trains: List<Train>,
  pub readonly car_size: CarSize = :usual,
  pub readonly left_behind: F32 = 0,
}
  claim every method { @id == old @id }
  claim every method except [revise] { identical(@stops, old @stops) }
  claim every method except [refit] { @car_size == old @car_size }
  claim every train in @trains { train.is_fitted_for(@car_size) }
  claim @platforms.size == @stops.size >= 2
  claim every index, platform in @platforms { platform.place == @stops[index].place }
  // Everyone who's waiting chose their door for the stairs or the passage as they are now.
  claim every platform in @platforms { platform.knows_exits(@stops) }
  // No door has shut on someone who's due off by it.
  claim every train in @trains {
    if @stops.get(call_at(train.berth, @stops.size).0) is some(stop) {
      train.has_shut_nobody_in(stop.place)
    }
  }

pub fn Line.new(stops: [Stop]) -> Line {
  require stops.size >= 2
  claim result.headcount() == 0 and result.id == stops[0].line

  track = Track.through(stops.map(stop => stop.site))
  count = (track.length() / track_per_train).round().to_int_clamped(2, 20)
  trains = List.filled_by(count, k => train_at(track, track.length() * F32(k) / F32(count)))
  Line {
    id: stops[0].line,
    stops,
    track,
    platforms: stops.map(stop => Platform(stop.place)),
    trains,
  }
}

fn train_at(track: Track, distance: F32) -> Train {
  claim result.headcount() == 0 and result.dwell is none

  berth = track.berths.find_where(at => at >= distance) else 0
  Train(berth, track.between(distance, track.berths[berth]))
}

pub spec fn Line.headcount(self) -> Int {
  @platforms.sum(platform => platform.headcount()) + @trains.sum(train => train.headcount())
}

pub fn Line.in_stations(self) -> Int {
  claim result == @platforms.sum(platform => platform.headcount())

  @platforms.sum(platform => platform.waiting.size + platform.leaving.size)
}

pub fn Line.on_trains(self) -> Int {
  claim result == @trains.sum(train => train.headcount())

  @trains.sum(train => train.cars.sum(car => car.load()))
}

pub fn Line.find(self, place: Place) -> Int? { @stops.find_where(stop => stop.place == place) }

// ## Where the trains are

// The platform that a train is at or is running to, and the way that it's going.
pub fn Line.call_of(self, train: Train) -> (Int, Heading) { call_at(train.berth, @stops.size) }

fn call_at(berth: Int, stop_count: Size) -> (Int, Heading) {
  if berth < stop_count { (berth, :onward) } else { (2 * stop_count - 1 - berth, :back) }
}

pub fn Line.distance_of(self, train: Train) -> F32 { @track.berths[train.berth] - train.to_go }

// A site whose center is the middle of the car, and whose axis points toward the end of the line.
pub fn Line.car_site(self, train: Train, number: CarNumber) -> Site {
  side = side_of(@call_of(train).1)
  middle = @distance_of(train) + F32((number - car_count / 2) * car_length) * side
  (rear, front) = (@track.point_at(middle - wheelbase), @track.point_at(middle + wheelbase))
  Site { center: rear.mix(front, 0.5), axis: (front - rear).normalize_or_zero() * side }
}

// ## Riders

// Puts a rider on a platform, where they queue unless they have to go elsewhere.
pub fn Line.admit(
  edit self,
  index: Int,
  take rider: Rider,
  routes: Routes,
  must_plan: Bool = false,
) {
  claim @headcount() == old @headcount() + 1

  here = @stops[index].place
  match Course.of(@stops, here, rider, Intent { line: @id, way_off: none, must_plan }, routes) {
    :ride(leg, exits) => @platforms[index].join(rider, leg, exits)
    :leave(way, cause) => @platforms[index].send_out(Leaver.on_foot(rider, here, way, cause))
  }
}

// Tells everyone that the lines have changed, so that those who needed a closed one will plan.
pub fn Line.hear(edit self, change: Rerouting) {
  claim @headcount() == old @headcount()

  for edit platform in @platforms { platform.hear(change) }
  for edit train in @trains { train.hear(change) }
}

// Changes the cars while the line runs, and moves nobody.
pub fn Line.refit(edit self, size: CarSize) {
  claim @car_size == size and @headcount() == old @headcount()
  claim identical(@platforms, old @platforms)

  @car_size = size
  for edit train in @trains { train.refit(size) }
}

pub fn Line.has_same_track(self, stops: [Stop]) -> Bool {
  @stops.map(stop => (stop.place, stop.site)) == stops.map(stop => (stop.place, stop.site))
}

// Takes up changes to the stairs, the passages and the other lines. Whoever is waiting and finds
// that their way out has moved chooses again, from where they stand.
pub fn Line.revise(edit self, stops: [Stop], routes: Routes) {
  proved require @has_same_track(stops)
  claim @headcount() == old @headcount() and identical(@stops, stops)

  @stops = stops
  for edit platform in @platforms { reconsider(edit platform, stops, routes) }
  @guide_leavers(routes)
}

fn reconsider(edit platform: Platform, stops: [Stop], routes: Routes) {
  require stops.size >= 2
  claim platform.headcount() == old platform.headcount() and platform.place == old platform.place
  claim platform.knows_exits(stops)

  // Those at the back choose first, having the least to lose by moving.
  for index in reverse 0..platform.waiting.size {
    Passenger { rider, leg, choice, must_plan } = platform.waiting[index].passenger
    intent = Intent { line: stops[0].line, way_off: leg.leaves_by, must_plan }
    match Course.of(stops, platform.place, rider, intent, routes) {
      :ride(next, exits) => if must_plan or (next, exits) != (leg, choice.outlook.exits) {
        platform.choose_again(index, next, exits)
      }
      :leave(way, cause) => platform.turn_away(index, way, cause)
    }
  }
}

// Those who were making for a passage and must plan afresh do so, once they're on the platform.
pub fn Line.guide_leavers(edit self, routes: Routes) {
  claim @headcount() == old @headcount()

  for edit platform in @platforms { guide(edit platform, @stops, routes) }
}

fn guide(edit platform: Platform, stops: [Stop], routes: Routes) {
  require stops.size >= 2
  proved require platform.knows_exits(stops)
  claim platform.headcount() == old platform.headcount() and platform.place == old platform.place
  claim platform.knows_exits(stops)

  for index in reverse 0..platform.leaving.size {
    leaver = platform.leaving[index]
    if leaver.is_ready_to_plan() and leaver.leaves_by is :line(next) {
      intent = Intent { line: next, way_off: leaver.leaves_by, must_plan: true }
      match Course.of(stops, platform.place, leaver.rider, intent, routes) {
        :ride(leg, exits) => platform.turn_back(index, leg, exits)
        :leave(way, cause) => platform.redirect(index, way, cause)
      }
    }
  }
}

// ## Time

// Moves everything on, and returns those who have walked off the line's platforms.
pub fn Line.step(edit self, seconds: F32) -> List<Leaver> {
  claim @headcount() + result.size == old @headcount()

  @left_behind *= exp(-seconds / memory_seconds)
  for index in 0..@trains.size {
    invariant @headcount() == old @headcount()

    if @trains[index].dwell is none { @run(index, seconds) } else { @stand(index, seconds) }
    @trains[index].settle(seconds)
  }

  var gone = List<Leaver>()
  for index in 0..@platforms.size { gone.append(@platforms[index].step(@stops[index], seconds)) }

  gone
}

// A late train finds bigger crowds and gets later still, until the rest are all stuck behind it. So
// a train hurries when the one ahead is far off, and holds back when it's near.
fn Line.run(edit self, index: Int, seconds: F32) {
  proved require 0 <= index < @trains.size and @trains[index].dwell is none
  claim @headcount() == old @headcount()

  ahead = @trains[(index + 1) % @trains.size]
  gap = @track.between(@distance_of(@trains[index]), @distance_of(ahead))
  even_gap = @track.length() / F32(@trains.size)
  speed_limit = cruising_speed * clamp((gap / even_gap).powi(2), 0.35, 1.4)
  @trains[index].run(seconds, speed_limit, gap - least_spacing)
}

fn Line.stand(edit self, index: Int, seconds: F32) {
  proved require 0 <= index < @trains.size and @trains[index].dwell is not none
  claim @headcount() == old @headcount()

  // Those who are waiting see it go once, with the loads that it really has.
  claim Platform.see_off.calls.size == Int(@trains[index].dwell is none)
  claim every Platform.see_off(seen_from, departure) returned _ {
    (number, going) = (old self).call_of(old @trains[index])
    departure.heading == going
      and departure.car_size == @car_size
      and @stops.get(number)?.place == seen_from.place
      and every car in 0..car_count { departure.loads[car] == @trains[index].cars[car].load() }
  }

  // Its doors open on the platform that it's at, to those who are going its way.
  claim before Train.stand(_, _, beside, way) {
    (number, going) = (old self).call_of(old @trains[index])
    way == going and (old @stops).get(number)?.place == beside.place
  }

  // Nobody is carried past their stop: it leaves for the very next one, with nobody due off here.
  claim if @trains[index].dwell is none {
    @trains[index].berth == (old @trains[index].berth + 1) % @track.berths.size
  }

  claim if @trains[index].dwell is none {
    here = @stops[(old self).call_of(old @trains[index]).0].place
    every car in @trains[index].cars {
      every passenger in car.passengers { passenger.leg.gets_off_at != here }
    }
  }

  (stop, heading) = @call_of(@trains[index])
  edit train = @trains[index]
  if not train.stand(seconds, edit @platforms[stop], heading) { return }
  departure = Departure { heading, loads: train.loads(), car_size: @car_size, stood: train.stood }
  stranded = @platforms[stop].see_off(departure)
  @left_behind += F32(stranded) * 60 / memory_seconds
  next = (train.berth + 1) % @track.berths.size
  train.leave_for(next, @track.between(@track.berths[train.berth], @track.berths[next]))
}

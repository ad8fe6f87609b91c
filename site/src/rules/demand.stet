// Who wants to go where, through the day.
import random { Rng }
import ./choice { Weights }
import ./city { District, Place }
import ./rider { Rider }
import ./subway { Subway }

const period_seconds: F32 = 150

// `rate` is how many set out each second, on average, from a place whose push is 1.0.
pub table Period | title: Str    | rate: F64 {
  morning        | "Morning"     | 0.7
  midday         | "Midday"      | 0.55
  evening        | "Evening"     | 0.7
  night          | "Match night" | 0.4
}

// How strongly a district sends people out, and how strongly it draws them.
table push_and_pull(period: Period, district: District) -> (F64, F64) {
  :morning | :homes   => (3.4, 0.5)
  :morning | :offices => (0.8, 4.0)
  :midday  | :offices => (2.0, 1.5)
  :midday  | :shops   => (2.5, 3.0)
  :midday  | :homes   => (1.5, 1.0)
  :evening | :homes   => (0.7, 3.0)
  :evening | :offices => (4.0, 0.5)
  :night   | :homes   => (2.6, 1.0)
  :night   | :stadium => (1.0, 12.0)
  _        | :stadium => (0.8, 0.7)
  _        | :shops   => (1.7, 1.8)
  _        | _        => (1.5, 0.5)
}

// What a rider minds most. `share` is how many in a hundred are like that.
pub table Temper | title: Str | minds: Str       | share: F64 {
  planner        | "Planner"  | "the walk later" | 60
  stroller       | "Stroller" | "the walk now"   | 23
  loner          | "Loner"    | "the crowd"      | 17
}

pub fn temper_of(weights: Weights) -> Temper {
  if weights.crowd > max(weights.walk_now, weights.walk_later) { return :loner }
  if weights.walk_now > weights.walk_later { :stroller } else { :planner }
}

// `only` makes every new rider of one temper.
pub type Demand {
  rng: Rng,
  pub only: Temper? = none,
  pub readonly period: Period = :morning,
  elapsed: F32 = 0,
}

pub fn Demand.new(seed: Int) -> Demand { Demand { rng: random.new(seed) } }

pub fn Demand.begin(edit self, period: Period) { (@period, @elapsed) = (period, 0) }

// A step has to be short enough that no place sends out more than one rider in it.
pub fn Demand.step(edit self, edit subway: Subway, seconds: F32) {
  @elapsed += seconds
  if @elapsed >= period_seconds { @begin(Period.all[(Int(@period) + 1) % Period.all.size]) }
  for place in Place.all {
    if @rider_from(place, seconds, subway.entered) is some(rider) { subway.enter(rider, place) }
  }
}

// Whoever sets out from a place in one step. They may be bound for that same place.
pub fn Demand.rider_from(edit self, place: Place, seconds: F32, id: Int) -> Rider? {
  claim result is none or result?.id == id

  (push, _) = push_and_pull(@period, place.district)
  if not @rng.chance(@period.rate * push * F64(seconds)) { return none }
  @new_rider(id)
}

fn Demand.new_rider(edit self, id: Int) -> Rider {
  pulls = Place.all.map(place => push_and_pull(@period, place.district).1)
  destination = Place.all[@pick(pulls)]
  temper = @only else Temper.all[@pick(Temper.all.map(it => it.share))]
  Rider { id, weights: @weights_for(temper), destination }
}

fn Demand.pick(edit self, chances: [F64]) -> Int {
  @rng.weighted(chances) else panic("the tables' chances are all positive")
}

fn Demand.weights_for(edit self, temper: Temper) -> Weights {
  (most, little, crowd) = (@rng.between(11, 20), @rng.between(1, 4), @rng.between(2, 8))
  match temper {
    :planner => Weights { walk_now: little, walk_later: most, crowd }
    :stroller => Weights { walk_now: most, walk_later: little, crowd }
    :loner => Weights { walk_now: 1, walk_later: @rng.between(1, 2), crowd: most }
  }
}

// The running subway, and the clock that drives it.
import ./rules/city { LineId, Place }
import ./rules/demand { Demand, Period, Temper }
import ./rules/departure { Usual }
import ./rules/opening
import ./rules/plan { Plan }
import ./rules/routes { Heading }
import ./rules/subway { Subway }

// The page opens on a subway that has been running for this long.
const head_start_seconds = 100

// No step is longer than this.
const longest_step: F64 = 0.1

pub table Pace | title: Str | speed: F64 {
  paused       | "Pause"    | 0
  normal       | "Play"     | 1
  fast         | "Fast"     | 4
}

pub var pace = Pace.normal
pub var subway = Subway(opening.layout())
pub var demand = Demand(1)

pub fn warm_up() {
  advance(head_start_seconds)
  @demand.begin(:morning)
}

pub fn take_up(drawn: Plan) { @subway.take_up(drawn) }

pub fn set_pace(wanted: Pace) { @pace = wanted }

pub fn toggle_pace(wanted: Pace) {
  @pace = if @pace == wanted { :normal } else { wanted }
}

pub fn begin(period: Period) { @demand.begin(period) }

pub fn toggle_only(temper: Temper) {
  @demand.only = if @demand.only == temper { none } else { temper }
}

pub fn left_behind(id: LineId) -> F32 { @subway.line(id)?.left_behind else 0 }

pub fn usual(id: LineId, place: Place, heading: Heading) -> Usual {
  line = @subway.line(id) else return Usual {}
  line.platforms[line.find(place) else return Usual {}].usual(heading)
}

pub fn advance(seconds: F64) {
  steps = (seconds / longest_step).ceil().to_int_clamped()
  for _ in 0..steps {
    @demand.step(edit @subway, F32(seconds) / F32(steps))
    @subway.step(F32(seconds) / F32(steps))
  }
}

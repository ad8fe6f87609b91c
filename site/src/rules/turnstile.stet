// The count of those who have left the subway. These are the only three ways to add to it.
import ./leaver { Leaver }
import ./line { Line }
import ./plan { Plan }
import ./subway { Crossing, has_way_in }

pub type Turnstile {
  pub readonly count: Int = 0,
  pub readonly arrived: Int = 0,
  pub readonly gave_up: Int = 0,
  pub readonly cut_off: Int = 0,
}
  claim @count == @arrived + @gave_up + @cut_off
  // Whoever goes with a line or a passage is cut off, whatever they were doing.
  claim every method except [let_out] { @arrived == old @arrived and @gave_up == old @gave_up }

pub fn Turnstile.new() -> Turnstile { Turnstile {} }

// Someone has gone up the stairs, which a Leaver only makes for with a cause.
pub fn Turnstile.let_out(edit self, leaver: Leaver) {
  proved require leaver.leaves_by == :street
  claim @arrived == old @arrived + Int(leaver.ending() == :arrived)
  claim @gave_up == old @gave_up + Int(leaver.ending() == :gave_up)
  claim @cut_off == old @cut_off + Int(leaver.ending() == :cut_off)

  @count += 1
  match leaver.ending() {
    :arrived => @arrived += 1
    :gave_up => @gave_up += 1
    :cut_off => @cut_off += 1
  }
}

// A line's track has gone from the plan, and everyone on it goes too.
pub fn Turnstile.clear_line(edit self, closed: Line, plan: ProofOnly<Plan>) {
  proved require not closed.has_same_track(plan.stops_of(closed.id))

  @cut(closed.in_stations() + closed.on_trains())
}

// Someone's passage no longer leads to a platform.
pub fn Turnstile.clear_passage(
  edit self,
  crossing: ProofOnly<Crossing>,
  lines: ProofOnly<List<Line>>,
) {
  proved require not has_way_in(lines, crossing.to, crossing.place, :line(crossing.from))

  @cut(1)
}

fn Turnstile.cut(edit self, people: Int) {
  @count += people
  @cut_off += people
}

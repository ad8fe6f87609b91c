// The count of those who have left the subway. These are the only three ways to add to it.
import ./leaver { Leaver }
import ./line { Line }
import ./plan { Plan }
import ./subway { Crossing, has_way_in }

pub type Turnstile { pub readonly count: Int }

pub fn Turnstile.new() -> Turnstile { Turnstile { count: 0 } }

// Someone has gone up the stairs, which a Leaver only makes for with a cause.
pub fn Turnstile.let_out(edit self, leaver: ProofOnly<Leaver>) {
  proved require leaver.leaves_by == :street

  @count += 1
}

// A line's track has gone from the plan, and everyone on it goes too.
pub fn Turnstile.clear_line(edit self, closed: Line, plan: ProofOnly<Plan>) {
  proved require not closed.has_same_track(plan.stops_of(closed.id))

  @count += closed.in_stations() + closed.on_trains()
}

// Someone's passage no longer leads to a platform.
pub fn Turnstile.clear_passage(
  edit self,
  crossing: ProofOnly<Crossing>,
  lines: ProofOnly<List<Line>>,
) {
  proved require not has_way_in(lines, crossing.to, crossing.place, :line(crossing.from))

  @count += 1
}

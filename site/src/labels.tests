import ./rules/opening
import ./rules/plan { Edit }

fn is_on_map(center: Vec2, half_size: Vec2) -> Bool {
  (((center - map_center).abs() + half_size) / (map_size / 2)).max_abs_component() <= 1
}

// At this many paces to a letter, a name is as large as a laptop shows it beside the report.
fn half_size_of(label: Label) -> Vec2 { vec2(F32(label.place.title.size) * 4.5, 9) }

fn expect_all_seen(drawn: Plan) {
  for stop in drawn.stops {
    for corner in [vec2(-2, -22), vec2(-2, 22), vec2(82, -22), vec2(82, 22)] {
      expect is_on_map(stop.site.to_map(corner), Vec2.zero())
    }
  }

  names = arrange(Footprint.of(drawn))
  for index, name in names {
    expect is_on_map(name.at, half_size_of(name))
    for other in names[..index] {
      room = half_size_of(name) + half_size_of(other)
      expect ((name.at - other.at).abs() / room).max_abs_component() > 1
    }
  }
}

test "whatever is drawn, each platform and name is on the map, and no name hides another" (
  strokes: [[Place; 10]; 5],
  keeps_opening_lines: Bool,
) {
  set_time_limit(120s)
  var drawn = if keeps_opening_lines { opening.layout() } else { Plan() }
  for places in strokes { plan.apply(edit drawn, :draw(places)) }
  expect_all_seen(drawn)
}

test "two names that the tracks push together keep apart" {
  var drawn = Plan()
  _ = drawn.open_line([:alder_hill, :millfield, :beacon])
  _ = drawn.open_line([:union_square, :foundry])
  expect_all_seen(drawn)
}

import shading { vec2 }
import test_tabs { BoundingBox, BrowserTab, css, wait }
import ../page_helpers { canvas, is_inside, open_line, open_unseen, whole_map }
import ../rules/city { Place }
import ../rules/helpers { relief_line }
import ../rules/opening
import ../rules/plan { Plan }

with test_tabs

fn expect_all_seen(tab: BrowserTab, drawn: Plan) {
  wait(500ms)
  (frame, view) = (tab.bounding_box(canvas), whole_map(tab))
  names = tab.bounding_boxes(css(".place"))
  expect names.size == 15
  for index, name in names { expect not names[..index].any(other => other.overlaps(name)) }
  corners = drawn.stops.flat_map(stop => {
    [vec2(0, -12), vec2(0, 12), vec2(80, -12), vec2(80, 12)].map(corner => {
      at = view.to_screen(stop.site.to_map(corner))
      BoundingBox { x: frame.x + F64(at.x), y: frame.y + F64(at.y), width: 1, height: 1 }
    })
  })

  covers = tab.bounding_boxes(css(".toolbar > *, .counts, .map button"))
  for box in names + corners {
    expect is_inside(box, frame) and not covers.any(cover => cover.overlaps(box))
  }
}

test "with three lines at Alder Hill, every platform and name is clear of the controls and the report" {
  set_time_limit(5m)
  (width, height) = each((1280, 700), (900, 600), (390, 800))
  tab = open_unseen(width, height)
  var drawn = opening.layout()
  lines: List<List<Place>> = [relief_line, [:millfield, :alder_hill]]
  for places in lines {
    open_line(tab, places)
    _ = drawn.open_line(places)
  }

  expect_all_seen(tab, drawn)
  tab.click("Compare")
  expect_all_seen(tab, drawn)
  report = tab.bounding_box(css(".report"))
  expect not report.overlaps(tab.bounding_box(canvas)) and report.x + report.width <= F64(width)
  expect tab.bounding_box(canvas).width >= 390 and report.y < F64(height) - 300
}

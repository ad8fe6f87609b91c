import shading { Vec2, vec2 }
import test_tabs { BrowserTab, TestColor, css, open_tab, wait }
import ./page_helpers {
  brightest_near, brightness, canvas, click_map, color_at, drag_on_map, expect_card_of, has_stairs,
  let_pass, on_platform, open_line, open_map, point_at, whole_map,
}
import ./rules/choice
import ./rules/city { LineId, Place }
import ./rules/demand { temper_of }
import ./rules/helpers { opening_subway, relief_line }
import ./rules/opening
import ./rules/plan
import ./rules/rider { side_of }
import ./rules/sighting { Sighting }
import ./rules/track { Track }

with test_tabs

test "the map has its tracks, platforms, staircases and passages" {
  set_time_limit(5m)
  tab = open_map()
  expect brightness(color_at(tab, vec2(150, 170))) < 110

  // Trains hide some of the rail.
  beside_platforms = opening.layout().stops_of(:red).map(stop => stop.site.to_map(vec2(40, -17)))
  rails = beside_platforms.map(at => brightest_near(tab, at))
  expect rails.count(rail => rail.r > 130 and rail.r > 2 * rail.g) >= 3

  expect 90 < brightness(color_at(tab, on_platform(:green, :university, 70, 6))) < 150
  stairs = brightest_near(tab, on_platform(:red, :millfield, 40, 0))
  expect stairs.r > 200 and stairs.r > stairs.b + 30

  (mouth, _) = opening.layout().passage(:exchange, :red, :green) else panic("they meet")
  ring = brightest_near(tab, mouth)
  expect ring.g > 180 and ring.r < 110
}

test "a platform is worn bright where people wait, and not where nobody does" {
  set_time_limit(5m)
  tab = open_map()

  // No train goes back from the first stop, so one side of its platform is never used.
  worn = List.filled_by(8, k => color_at(tab, on_platform(:red, :alder_hill, F32(k + 4), 6)))
  expect worn.count(it => it.r > 200 and it.g > 150 and it.r > it.b + 40) >= 3
  expect brightness(color_at(tab, on_platform(:red, :alder_hill, 50, -7))) < 130
}

test "the page says when it has no GPU" {
  expect open_tab("/").is_visible("This page needs WebGPU.")
}

test "the map comes back after the GPU is lost" {
  set_time_limit(5m)
  tab = open_map()
  tab.lose_gpu(missing_for: 1s)
  wait(3s)
  expect brightest_near(tab, on_platform(:red, :millfield, 40, 0)).r > 200
}

fn label_of(tab: BrowserTab, place: Str) -> Vec2 {
  box = tab.bounding_box(css(".place", text: place))
  left = tab.bounding_box(canvas).x
  vec2(F32(box.x - left + box.width / 2), F32(box.y + box.height / 2))
}

test "every place has its name beside it" {
  set_time_limit(5m)
  tab = open_map()
  for place in Place.all {
    expect (label_of(tab, place.title) - whole_map(tab).to_screen(place.center())).length() < 110
  }
}

test "a click on a platform flies to it, and the wheel zooms back out" {
  set_time_limit(5m)
  tab = open_map()
  click_map(tab, on_platform(:red, :millfield, 60, -6))
  let_pass(tab, 3s)

  // The staircase is nearly in the middle of its platform, and is now some 30 pixels long.
  stairs = List.filled_by(20, k => tab.color_at(canvas, 457.0 + F64(k), 400))
  expect stairs.count(it => it.r > 150 and it.r > it.b + 20) >= 8
  for _ in 0..6 { tab.scroll_by(canvas, 0, 900) }
  let_pass(tab, 1s)
  expect brightest_near(tab, on_platform(:red, :stadium, 72, 0)).r > 200
}

test "a staircase is dragged along its platform, and no farther than its end" {
  set_time_limit(5m)
  tab = open_map()
  expect tab.is_visible("Drag these stairs along")
  expect has_stairs(tab, :red, :exchange, 14) and not has_stairs(tab, :red, :exchange, 76)
  drag_on_map(tab, [on_platform(:red, :exchange, 15, 1), on_platform(:red, :exchange, 200, 40)])
  point_at(tab, vec2(150, 170))
  wait(200ms)
  expect has_stairs(tab, :red, :exchange, 76) and not has_stairs(tab, :red, :exchange, 14)
  expect not tab.is_visible("Drag these stairs along")
}

test "a passage goes with its end, and the same spot is marked on the line's other platforms" {
  set_time_limit(5m)
  tab = open_map()
  echo = on_platform(:red, :alder_hill, 50, -6)
  expect brightest_near(tab, echo).g < 70
  drag_on_map(tab, [on_platform(:red, :exchange, 4, 0), on_platform(:red, :exchange, 50, 0)])
  wait(200ms)
  expect brightest_near(tab, echo).g > 120
  expect brightest_near(tab, on_platform(:red, :exchange, 50, 0)).g > 180

  var moved = opening.layout()
  moved.move_way(plan.WayId { line: :red, place: :exchange, index: 1 }, 50)
  (from, to) = moved.passage(:exchange, :red, :green) else panic("they meet")
  wall =
    brightest_near(tab, from.mix(to, 0.2) - (to - from).normalize_or_zero().perpendicular() * 2.7)
  expect wall.g > 100
}

test "a passage that has the keyboard's focus is marked on the line's other platforms" {
  set_time_limit(5m)
  tab = open_map(is_paused: true)
  echo = on_platform(:red, :alder_hill, 4, -6)
  expect brightest_near(tab, echo).g < 70
  tab.focus("Passage to Green at Exchange")
  wait(200ms)
  expect brightest_near(tab, echo).g > 120
}

test "a stroke from a place with no station is sketched, and opens as a line when it's let go" {
  set_time_limit(5m)
  tab = open_map()
  expect brightness(color_at(tab, Place.orchard.center())) > 350
  point_at(tab, Place.orchard.center())
  tab.pointer_down()
  point_at(tab, Place.docks.center() + vec2(10, 20))
  wait(200ms)
  ring = color_at(tab, Place.docks.center() + vec2(-5, 0))
  expect ring.b > 240 and 160 < ring.r < 200
  tab.pointer_up()
  wait(200ms)
  expect tab.texts(css(".name")) == ["Orchard", "Docks"]
  rails = [-17, 17].map(y => brightest_near(tab, Place.docks.center() + vec2(0, F32(y))))
  expect rails.any(rail => rail.b > 150 and rail.r > rail.g + 20)
}

test "the rails of a tight turn are drawn along its bend" {
  set_time_limit(5m)
  tab = open_map(is_paused: true)
  tab.set_gpu_drawing(false)
  places = [Place.millfield, :alder_hill, :weavers]
  open_line(tab, places)
  let_pass(tab, 200ms)
  var drawn = opening.layout()
  line = drawn.open_line(places)
  track = Track.through(drawn.stops_of(line).map(stop => stop.site))

  // This is the inner track, from Alder Hill toward Millfield, where no train is yet.
  for paces in [50, 60, 70, 80] {
    rail = brightest_near(tab, track.point_at(track.berths[4] + F32(paces)))
    expect rail.b > 150 and rail.r > rail.g + 20
  }
}

test "the camera keeps a followed rider in the middle, inside a ring" {
  set_time_limit(5m)
  tab = open_map(is_paused: true)
  tab.click("Follow a rider")
  let_pass(tab, 3s)
  expect brightness(tab.color_at(canvas, 475, 402)) > 550
  ring = tab.color_at(canvas, 475, 389)
  expect ring.g > 200 and ring.b < 120
}

test "the city has a river, and its stadium lights up on match night" {
  set_time_limit(5m)
  tab = open_map()
  river = color_at(tab, vec2(560, 540))
  expect river.b > 40 and river.b > 3 * river.r
  pitch = vec2(868, 585)
  expect color_at(tab, pitch).g < 65
  tab.click("Match night")
  let_pass(tab, 5s)
  expect color_at(tab, pitch).g > 90
}

// Cars that pass under a platform or another train are hidden, so this leaves out the interchanges.
fn is_in_the_open(at: Vec2) -> Bool {
  [Place.union_square, :exchange, :foundry].all(place => (place.center() - at).length() > 125)
}

test "a full car is red, one with people standing is amber, and an empty one is blue" {
  set_time_limit(5m)
  tab = open_map(is_paused: true, pixel_ratio: 2)
  var seen = Set<Text>()
  for line in opening_subway().lines {
    for train in line.trains {
      for number, car in train.cars {
        site = line.car_site(train, number)
        if train.dwell is none and not is_in_the_open(site.center) { continue }
        wall = color_at(tab, site.center + site.axis.perpendicular() * 4.1)
        match car.load() {
          0 | 1 => if seen.add("empty") { expect wall.b > 120 and wall.b > wall.r + 40 }
          9 | 10 | 11 => if seen.add("standing") {
            expect wall.r > 180 and wall.g > 130 and wall.b < 110
          }
          18 => if seen.add("full") { expect wall.r > 200 and wall.g < 110 }
          else => {}
        }
      }
    }
  }

  expect seen.size == 3
}

test "an empty small car is slimmer than a usual one, and has white ends" {
  set_time_limit(5m)
  tab = open_map(is_paused: true, pixel_ratio: 2)
  tab.set_gpu_drawing(false)
  open_line(tab, relief_line)
  tab.click("Small cars")
  let_pass(tab, 200ms)
  var subway = opening_subway(), drawn = opening.layout(), seen = Set<LineId>()
  _ = drawn.open_line(relief_line)
  subway.take_up(drawn)
  for line in subway.lines.filter(it => it.id is :blue | :violet) {
    for train in line.trains {
      for number, car in train.cars {
        site = line.car_site(train, number)
        is_hidden = drawn.stops.any(stop => (stop.site.center - site.center).length() < 55)
        if car.load() > 0 or (is_hidden and train.dwell is none) { continue }
        end = color_at(tab, site.center + site.axis * 7.05)
        side = color_at(tab, site.center + site.axis.perpendicular() * 4.2)
        expect (min(end.r, end.g) > 200) == (line.id == :violet)
        expect (side.b > 140 and side.g > side.r) == (line.id == :blue)
        seen.add(line.id)
      }
    }
  }

  expect seen.size == 2
}

fn looks_like(color: TestColor, seen: Sighting) -> Bool {
  match temper_of(seen.rider.weights) {
    :planner => min(color.r, min(color.g, color.b)) > 215
    :stroller => color.r < 140 and color.g > 190 and color.b > 215
    :loner => color.r > 190 and color.g < 175 and color.b > 215
  }
}

test "riders are drawn where they are, in the color of their temper" {
  set_time_limit(5m)
  tab = open_map(is_paused: true, pixel_ratio: 2)
  everyone = sighting.find(opening_subway(), _ => true)
  waiting = everyone.filter(it => it.activity is :waiting(_, _) and is_in_the_open(it.at))
  riding = everyone.filter(it => it.activity is :riding(_) and is_in_the_open(it.at))
  leaving = everyone.filter(it => it.activity is :leaving(_, _))
  crossing = everyone.filter(it => it.activity is :crossing(_))

  // Some are behind a neighbor or on the stairs.
  for group in [waiting, riding, leaving, crossing] {
    expect 2 * group.count(it => looks_like(color_at(tab, it.at), it)) > group.size
  }

  for temper in demand.Temper.all {
    expect riding.any(
      it => temper_of(it.rider.weights) == temper and looks_like(color_at(tab, it.at), it)
    )
  }
}

test "pointing at a staircase fades everyone who isn't bound for it" {
  set_time_limit(5m)
  tab = open_map(is_paused: true, pixel_ratio: 2)
  point_at(tab, on_platform(:red, :exchange, 14, 0))
  wait(200ms)
  var bound = List<Bool>(), others = List<Bool>()
  for seen in sighting.find(opening_subway(), _ => true) {
    :riding(passenger) = seen.activity else continue
    if seen.line != :red or not is_in_the_open(seen.at) { continue }
    is_bright = looks_like(color_at(tab, seen.at), seen)
    is_bound = passenger.leg.gets_off_at == :exchange and passenger.leg.leaves_by == :street
    if is_bound { bound.push(is_bright) } else { others.push(is_bright) }
  }

  expect bound.size > 0 and bound.all(it => it) and others.size > 0 and not others.any(it => it)
}

test "a door is lit while it's open, and dark once it has shut" {
  set_time_limit(5m)
  tab = open_map(is_paused: true, pixel_ratio: 2)
  everyone = sighting.find(opening_subway(), _ => true)
  var lit = List<Bool>(), open = List<Bool>()
  for line in opening_subway().lines {
    for train in line.trains {
      dwell = train.dwell else continue
      (stop, heading) = line.call_of(train)
      if not is_in_the_open(line.stops[stop].site.center) { continue }
      for door in [2, 3, 6, 7] {
        threshold = line.stops[stop].site.to_map(vec2(F32(door * 8 + 4), 12.9 * side_of(heading)))

        // Someone who's stepping through a door hides it.
        if everyone.any(it => (it.at - threshold).length() < 2) { continue }
        color = color_at(tab, threshold)
        lit.push(color.r > 180 and color.g > 170 and color.b > 130)
        open.push(dwell.doors[door].is_open)
      }
    }
  }

  expect lit == open and open.has(true) and open.has(false)
}

test "a click on a rider in a close-up shows their own weights and door" {
  set_time_limit(5m)
  tab = open_map(is_paused: true)
  tab.click("Millfield")
  let_pass(tab, 3s)
  everyone = sighting.find(opening_subway(), _ => true)
  seen = everyone.first_where(it => it.activity is :waiting(:millfield, _)) else panic("it's busy")
  :waiting(_, passenger) = seen.activity else panic("they're waiting")
  click_map(tab, seen.at, whole_map(tab).close_up(on_platform(:red, :millfield, 40, 0)))
  expect_card_of(tab, seen)
  expect tab.texts(css(".doing")) == ["Waiting for door {passenger.choice.door + 1} at Millfield"]

  // The bars are to scale, with the dearest door's 60 pixels high.
  costs =
    List.filled_by(10, door => choice.cost(seen.rider.weights, passenger.choice.outlook, door))
  dearest = F64(costs.map(cost => cost.total()).max() else 0)
  for part, cost in [costs[9].crowd, costs[9].walk_later, costs[9].walk_now] {
    bar = tab.bounding_box(css(".rider ol li:last-child span:nth-child({part + 1})"))
    expect (bar.height - 60 * F64(cost) / dearest).abs() < 0.5
  }
}

test "with every line closed, the map shows only the city and its rings" {
  set_time_limit(5m)
  tab = open_map()
  for color in ["Red", "Blue", "Green"] { tab.click("Close the {color} line") }
  wait(200ms)
  expect not has_stairs(tab, :red, :exchange, 14)
  expect brightness(color_at(tab, Place.exchange.center())) > 350
}

test "a train's lamp shines the way that it's going" {
  set_time_limit(5m)
  tab = open_map(is_paused: true, pixel_ratio: 2)
  var looked_at = 0
  for line in opening_subway().lines {
    for train in line.trains {
      middle = line.distance_of(train)
      (ahead, behind) = (line.track.point_at(middle + 42), line.track.point_at(middle - 42))
      if not is_in_the_open(ahead) or not is_in_the_open(behind) { continue }
      expect brightness(color_at(tab, ahead)) > brightness(color_at(tab, behind))
      looked_at += 1
    }
  }

  expect looked_at >= 4
}

import test_tabs { BrowserTab, css, wait }
import ./page_helpers { expect_card_of, on_platform, open_unseen, tap_map, touch_map, whole_map }
import ./rules/helpers { opening_subway }
import ./rules/opening
import ./rules/sighting { Sighting }
import ./viewport { Viewport, most_zoom }

with test_tabs

fn is_zoomed_in(tab: BrowserTab) -> Bool { not tab.is_disabled("Zoom out") }

test "on a phone, a tap on a platform looks closer and moves nothing" {
  set_time_limit(5m)
  tab = open_unseen(390, 800)
  tap_map(tab, on_platform(:red, :millfield, 60, -6))
  expect is_zoomed_in(tab) and tab.value("Stairs at Millfield") == "38"
}

test "on any screen, a tap anywhere on a platform shows it and its line, and changes nothing" {
  set_time_limit(5m)
  (width, height) = each((390, 800), (1280, 700))
  tab = open_unseen(width, height)
  for stop in opening.layout().stops {
    for x in stop.ways.map(way => F32(way.at)) + [40] {
      tap_map(tab, stop.site.to_map(vec2(x, 2)))
      expect is_zoomed_in(tab) and tab.is_disabled("Undo")
      expect tab.texts(css("[role=tab][aria-selected=true]")) == [stop.line.title]
      tab.press("escape")
      wait(2s)
      expect not is_zoomed_in(tab)
    }
  }
}

fn millfield() -> Vec2 { on_platform(:red, :millfield, 40, 0) }

// Of those near the middle of Millfield's platform, the one who's farthest from anyone else.
fn lone_rider() -> Sighting {
  everyone = sighting.find(opening_subway(), _ => true)
  everyone
      .filter(it => (it.at - millfield()).length() < 20)
      .max_by(it => everyone.map(other => (other.at - it.at).length()).sorted()[1])
    else panic("it's busy")
}

test "on a phone, a tap on a platform looks closer, and then a tap on a rider follows them" {
  set_time_limit(5m)
  (width, height) = each((375, 667), (360, 800), (390, 800), (667, 375), (740, 360), (844, 390))
  (tab, seen) = (open_unseen(width, height), lone_rider())
  tap_map(tab, millfield())
  expect is_zoomed_in(tab) and tab.count(css(".rider")) == 0
  wait(2s)
  tap_map(tab, seen.at, whole_map(tab).close_up(millfield()))
  expect_card_of(tab, seen)
  expect tab.is_disabled("Undo")
}

test "on any screen, a tap anywhere on a rider follows them, in a close-up or any closer" {
  set_time_limit(5m)
  (width, height) = each((320, 480), (568, 320), (390, 550), (768, 1024), (2560, 1440))
  (tab, seen) = (open_unseen(width, height), lone_rider())
  for presses in 0..3 {
    tab.click("Millfield")
    for _ in 0..presses {
      if tab.is_enabled("Zoom in") { tab.click("Zoom in") }
    }

    wait(2s)
    var view = whole_map(tab).close_up(millfield())
    view.zoom = min(view.zoom * F32(1 << presses), most_zoom)
    tap_map(tab, seen.at + vec2(0.9, 0), view)
    expect_card_of(tab, seen)
    tab.click("Stop following")
  }
}

test "a close-up is still one after the phone is turned" {
  set_time_limit(5m)
  (width, height) = each((375, 667), (667, 375))
  (tab, seen) = (open_unseen(width, height), lone_rider())
  close_up = whole_map(tab).close_up(millfield())
  tap_map(tab, millfield())
  wait(2s)
  tab.resize(height, width)
  wait(500ms)
  turned = Viewport { ..whole_map(tab), center: close_up.center, zoom: close_up.zoom }
  tap_map(tab, seen.at, turned)
  expect_card_of(tab, seen)
}

test "a finger that goes on from a staircase drags it, whatever a second finger does" {
  set_time_limit(5m)
  tab = open_unseen()
  touch_map(tab, [38, 60].map(x => on_platform(:red, :millfield, F32(x), 0)))
  pixels = [vec2(100, 95), vec2(F32(each(100, 300)), 95)]
  touch_map(tab, pixels.map(pixel => whole_map(tab).to_map(pixel)), finger: 2)
  tab.finger_up(finger: 2)
  tab.finger_up()
  wait(250ms)
  expect tab.value("Stairs at Millfield") == "60" and not is_zoomed_in(tab)
}

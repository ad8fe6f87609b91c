// Ways to open the page, work it and read it, for all of its tests.
import shading { Vec2, vec2 }
import test_tabs { BoundingBox, BrowserTab, TestColor, css, open_blank_tab, wait }
import ./rules/city { LineId, Place }
import ./rules/opening
import ./rules/sighting { Sighting }
import ./viewport { Viewport }

pub const canvas = css("canvas")

// ## Opening the page

// The whole map just fits this canvas at one pixel to the pace, between the controls.
const full_scale = Viewport { size: vec2(950, 804), above: 52, below: 52 }

// These are style.css's.
const panel_width = 330
pub const report_width = 360

// A window of this size has that canvas beside the panel.
pub const desktop_width = panel_width + 950
pub const desktop_height = 804

// With no GPU, the subway still runs and the panel still works.
pub fn open_panel() -> BrowserTab {
  tab = open_blank_tab()
  tab.set_frame_rate(4)
  tab.visit("/")
  tab
}

// The camera only moves if there's a GPU, but nothing has to be drawn. This opens paused.
pub fn open_unseen(width: Int = desktop_width, height: Int = desktop_height) -> BrowserTab {
  tab = open_blank_tab()
  tab.add_gpu()
  tab.add_touch_screen()
  tab.resize(width, height)
  tab.set_frame_rate(4)
  tab.set_gpu_drawing(false)
  tab.visit("/")
  tab.press("p")
  wait(500ms)
  tab
}

// The GPU is drawn in software, so the page gets few frames. If it's paused, it shows the opening
// subway. A `pixel_ratio` of 2.0 makes each rider a few pixels wide.
pub fn open_map(is_paused: Bool = false, pixel_ratio: F64 = 1.0) -> BrowserTab {
  tab = open_blank_tab()
  tab.add_gpu()
  tab.resize(desktop_width, desktop_height, pixel_ratio: pixel_ratio)
  tab.set_frame_rate(5)
  tab.visit("/")
  if is_paused { tab.press("p") }
  wait(500ms)
  expect whole_map(tab) == full_scale
  tab
}

// Lets time pass unseen, and then draws.
pub fn let_pass(tab: BrowserTab, time: Duration) {
  tab.set_gpu_drawing(false)
  wait(time)
  tab.set_gpu_drawing(true)
  wait(200ms)
}

// ## Where things are

// The whole-map view, in a window of any size. The page measures itself in whole pixels.
pub fn whole_map(tab: BrowserTab) -> Viewport {
  (all, free) = (tab.bounding_box(canvas), tab.bounding_box(css(".clearing")))
  size = vec2(F32(all.width.round()), F32(all.height.round()))
  above = F32((free.y - all.y).round())
  Viewport { size, above, below: size.y - above - F32(free.height.round()) }
}

// A point on one of the opening platforms.
pub fn on_platform(line: LineId, place: Place, x: F32, y: F32) -> Vec2 {
  (opening.layout().stop(line, place) else panic("the line calls there")).site.to_map(vec2(x, y))
}

pub fn is_inside(box: BoundingBox, frame: BoundingBox) -> Bool {
  frame.x <= box.x
    and box.x + box.width <= frame.x + frame.width
    and frame.y <= box.y
    and box.y + box.height <= frame.y + frame.height
}

// ## The mouse and fingers
//
// These take points on the map. The page is showing the whole map, unless they're given a `view`.

fn pixel_of(tab: BrowserTab, on_map: Vec2, view: Viewport? = none) -> (F64, F64) {
  at = (view else whole_map(tab)).to_screen(on_map)
  (F64(at.x), F64(at.y))
}

pub fn point_at(tab: BrowserTab, on_map: Vec2, view: Viewport? = none) {
  (x, y) = pixel_of(tab, on_map, view)
  tab.point_at(canvas, x, y)
}

pub fn click_map(tab: BrowserTab, on_map: Vec2, view: Viewport? = none) {
  point_at(tab, on_map, view)
  tab.pointer_down()
  tab.pointer_up()
}

pub fn drag_on_map(tab: BrowserTab, points: [Vec2]) {
  point_at(tab, points[0])
  tab.pointer_down()
  for point in points[1..] { point_at(tab, point) }
  tab.pointer_up()
}

// Puts a finger on the first point, moves it through the rest, and keeps it down.
pub fn touch_map(tab: BrowserTab, points: [Vec2], view: Viewport? = none, finger: Int = 1) {
  for index, point in points {
    (x, y) = pixel_of(tab, point, view)
    if index == 0 {
      tab.finger_down(canvas, x, y, finger: finger)
    } else {
      tab.finger_move(canvas, x, y, finger: finger)
    }
  }
}

// The finger slips by a pixel, as fingers do.
pub fn tap_map(tab: BrowserTab, on_map: Vec2, view: Viewport? = none) {
  shown = view else whole_map(tab)
  touch_map(tab, [on_map, on_map + vec2(1 / shown.scale(), 0)], shown)
  tab.finger_up()
  wait(250ms)
}

// ## The picture
//
// These are for a page from `open_map`, and don't measure it again for each pixel.

pub fn color_at(tab: BrowserTab, on_map: Vec2) -> TestColor {
  (x, y) = pixel_of(tab, on_map, full_scale)
  tab.color_at(canvas, x, y)
}

pub fn brightness(color: TestColor) -> Int { color.r + color.g + color.b }

// The brightest of the pixels within one of a point, for things that are only a pixel or two wide.
pub fn brightest_near(tab: BrowserTab, on_map: Vec2) -> TestColor {
  colors = List.filled_by(9, k => color_at(tab, on_map + vec2(F32(k % 3 - 1), F32(k / 3 - 1))))
  colors.max_by(brightness) else panic("there are nine")
}

// Whether the bright top steps of a staircase are at this point of a platform.
pub fn has_stairs(tab: BrowserTab, line: LineId, place: Place, at: F32) -> Bool {
  color = brightest_near(tab, on_platform(line, place, at + 3, 0))
  color.r > 200 and color.b > 130 and color.r > color.b + 30
}

// ## The panel, the card and the head count

// Slides a way along its platform in the panel, and keeps the finger down.
pub fn drag_slider(tab: BrowserTab, slider: Str, to: Int) {
  from = tab.value(slider).to_int() else panic("a number")
  tab.focus(slider)
  box = tab.bounding_box(slider)
  tab.finger_down(slider, box.width * F64(from) / 80, box.height / 2)
  for at in [(from + to) / 2, to] {
    tab.finger_move(slider, box.width * F64(at) / 80, box.height / 2)
  }
}

// Begins a line and picks these places, but doesn't open it.
pub fn draft_line(tab: BrowserTab, places: [Place]) {
  tab.click("Draw a line")
  for place in places { tab.click(place.title) }
}

pub fn open_line(tab: BrowserTab, places: [Place]) {
  draft_line(tab, places)
  tab.click("Open the line")
}

pub fn expect_card_of(tab: BrowserTab, seen: Sighting) {
  weights = seen.rider.weights
  expect tab.texts(css(".rider ul li")).join(", ")
    == "Walk now ×{weights.walk_now}, Walk later ×{weights.walk_later}, Crowd ×{weights.crowd}"
  expect tab.has_text(css(".rider h2"), "going to {seen.rider.destination.title}")
}

pub fn loads(tab: BrowserTab, stretch: Str) -> List<Int> {
  tab.texts(css("[aria-label='{stretch}'] .cars span"))
    .map(text => text.to_int() else panic("a number"))
}

// Those who have entered, are in stations, are on trains, and have been counted out.
pub fn head_count(tab: BrowserTab) -> List<Int> { numbers(tab, css(".head-count b")) }

// Those who have arrived, have given up, and have been cut off.
pub fn endings(tab: BrowserTab) -> List<Int> { numbers(tab, css(".endings b")) }

fn numbers(tab: BrowserTab, target: Str) -> List<Int> {
  tab.texts(target).map(text => text.replace(",", "").to_int() else panic("a number"))
}

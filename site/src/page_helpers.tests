import shading { Vec2, vec2 }
import test_tabs { BoundingBox, BrowserTab, TestColor, css, open_blank_tab, wait }
import ./rules/city { LineId, Place }
import ./rules/opening
import ./viewport { Viewport }

pub const canvas = css("canvas")

// At this size the whole map fits at one pixel to the pace.
pub const whole_map = Viewport { size: vec2(950, 804), above: 52, below: 52 }

// The whole-map view, in a window of any size.
pub fn whole_map_in(tab: BrowserTab) -> Viewport {
  (all, free) = (tab.bounding_box(canvas), tab.bounding_box(css(".clearing")))
  Viewport {
    size: vec2(F32(all.width), F32(all.height)),
    above: F32(free.y - all.y),
    below: F32(all.y + all.height - free.y - free.height),
  }
}

pub fn is_inside(box: BoundingBox, frame: BoundingBox) -> Bool {
  frame.x <= box.x
    and box.x + box.width <= frame.x + frame.width
    and frame.y <= box.y
    and box.y + box.height <= frame.y + frame.height
}

// The GPU is drawn in software, so the page gets few frames. If it's paused, it shows the opening
// subway. A `pixel_ratio` of 2.0 makes each rider a few pixels wide.
pub fn open_map(is_paused: Bool = false, pixel_ratio: F64 = 1.0) -> BrowserTab {
  tab = open_blank_tab()
  tab.add_gpu()
  tab.resize(330 + 950, 804, pixel_ratio: pixel_ratio)
  tab.set_frame_rate(5)
  tab.visit("/")
  if is_paused { tab.press("p") }
  wait(500ms)
  tab
}

// Lets time pass unseen, and then draws.
pub fn let_pass(tab: BrowserTab, time: Duration) {
  tab.set_gpu_drawing(false)
  wait(time)
  tab.set_gpu_drawing(true)
  wait(200ms)
}

// A point on one of the opening platforms.
pub fn on_platform(line: LineId, place: Place, x: F32, y: F32) -> Vec2 {
  (opening.layout().stop(line, place) else panic("the line calls there")).site.to_map(vec2(x, y))
}

pub fn color_at(tab: BrowserTab, on_map: Vec2) -> TestColor {
  at = whole_map.to_screen(on_map)
  tab.color_at(canvas, F64(at.x), F64(at.y))
}

pub fn brightness(color: TestColor) -> Int { color.r + color.g + color.b }

// The brightest of the pixels within one of a point, for things that are only a pixel or two wide.
pub fn brightest_near(tab: BrowserTab, on_map: Vec2) -> TestColor {
  colors = List.filled_by(9, k => color_at(tab, on_map + vec2(F32(k % 3 - 1), F32(k / 3 - 1))))
  colors.max_by(brightness) else panic("there are nine")
}

pub fn to_screen(on_map: Vec2) -> Vec2 { whole_map.to_screen(on_map) }

pub fn point_at(tab: BrowserTab, on_map: Vec2) {
  tab.point_at(canvas, F64(to_screen(on_map).x), F64(to_screen(on_map).y))
}

pub fn click_map(tab: BrowserTab, on_map: Vec2) {
  point_at(tab, on_map)
  tab.pointer_down()
  tab.pointer_up()
}

pub fn drag_on_map(tab: BrowserTab, points: [Vec2]) {
  point_at(tab, points[0])
  tab.pointer_down()
  for point in points[1..] { point_at(tab, point) }
  tab.pointer_up()
}

// Slides a way along its platform in the panel, and keeps the finger down.
pub fn drag_slider(tab: BrowserTab, slider: Str, to: Int) {
  from = tab.value(slider).to_int() else panic("a number")
  tab.focus(slider)
  box = tab.bounding_box(slider)
  tab.finger_down(slider, box.width * F64(from) / 80, box.height / 2)
  for at in [(from + to) / 2, to] {
    tab.finger_move(slider, box.width * F64(at) / 80, box.height / 2)
  }
}

// Whether the bright top steps of a staircase are at this point of a platform.
pub fn has_stairs(tab: BrowserTab, line: LineId, place: Place, at: F32) -> Bool {
  color = brightest_near(tab, on_platform(line, place, at + 3, 0))
  color.r > 200 and color.b > 130 and color.r > color.b + 30
}

// The camera only moves if there's a GPU, but nothing has to be drawn.
pub fn open_unseen(width: Int, height: Int) -> BrowserTab {
  tab = open_blank_tab()
  tab.add_gpu()
  tab.add_touch_screen()
  tab.resize(width, height)
  tab.set_frame_rate(4)
  tab.set_gpu_drawing(false)
  tab.visit("/")
  tab.press("p")
  wait(500ms)
  tab
}

pub fn open_line(tab: BrowserTab, places: [Place]) {
  tab.click("Draw a line")
  for place in places { tab.click(place.title) }
  tab.click("Open the line")
}

// With no GPU, the subway still runs and the panel still works.
pub fn open_panel() -> BrowserTab {
  tab = open_blank_tab()
  tab.set_frame_rate(4)
  tab.visit("/")
  tab
}

pub fn loads(tab: BrowserTab, stretch: Str) -> List<Int> {
  tab.texts(css("[aria-label='{stretch}'] .cars span"))
    .map(text => text.to_int() else panic("a number"))
}

// Those who have entered, are in stations, are on trains, and have been counted out.
pub fn head_count(tab: BrowserTab) -> List<Int> { numbers(tab, css(".head-count b")) }

// Those who have arrived, have given up, and have been cut off.
pub fn endings(tab: BrowserTab) -> List<Int> { numbers(tab, css(".endings b")) }

fn numbers(tab: BrowserTab, target: Str) -> List<Int> {
  tab.texts(target).map(text => text.replace(",", "").to_int() else panic("a number"))
}

import test_tabs { BrowserTab, open_blank_tab, wait }
import ./page_helpers { canvas, on_platform }
import ./viewport { Viewport }

with test_tabs

// The camera only moves if there's a GPU, but nothing has to be drawn.
fn open_unseen(width: Int, height: Int) -> BrowserTab {
  tab = open_blank_tab()
  tab.add_gpu()
  tab.add_touch_screen()
  tab.resize(width, height)
  tab.set_frame_rate(4)
  tab.set_gpu_drawing(false)
  tab.visit("/")
  tab.press("p")
  wait(500ms)
  tab
}

// The finger slips by a pixel, as fingers do.
fn tap_map(tab: BrowserTab, on_map: Vec2) {
  box = tab.bounding_box(canvas)
  at = Viewport { size: vec2(F32(box.width), F32(box.height)) }.to_screen(on_map)
  tab.finger_down(canvas, F64(at.x), F64(at.y))
  tab.finger_move(canvas, F64(at.x) + 1, F64(at.y))
  tab.finger_up()
  wait(250ms)
}

fn is_zoomed_in(tab: BrowserTab) -> Bool { not tab.is_disabled("Zoom out") }

test "on a phone, a tap on a platform looks closer and moves nothing" {
  set_time_limit(5m)
  tab = open_unseen(390, 800)
  tap_map(tab, on_platform(:red, :millfield, 60, -6))
  expect is_zoomed_in(tab) and tab.value("Stairs at Millfield") == "38"
}

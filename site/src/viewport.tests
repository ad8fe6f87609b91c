const window = Viewport { size: vec2(1900, 1500) }

test "the whole map fits, and is centered" {
  expect window.scale() == 2 and window.to_screen(map_center + vec2(10, -5)) == vec2(970, 740)
}

test "the whole map fits between the controls, and comes back there" {
  between = Viewport { ..window, above: 100, below: 50 }
  expect (between.to_screen(map_center - map_size / 2).y - 100).abs() < 0.01
  expect (between.to_screen(map_center + map_size / 2).y - 1450).abs() < 0.01
  expect (between.to_map(between.to_screen(vec2(40, 60))) - vec2(40, 60)).length() < 0.01
  expect between.close_up(vec2(40, 60)).whole_map() == between
}

test "what's under the pointer stays there as it zooms and drags" {
  var view = copy window
  held = view.to_map(vec2(500, 400))
  view.pan_and_zoom(Motion { x: 500, y: 400, scale: 4 })
  view.pan_and_zoom(Motion { x: 530, y: 380, dx: 30, dy: -20 })
  expect view.zoom == 4 and (view.to_screen(held) - vec2(530, 380)).length() < 0.01
}

test "zooming all the way out brings the map back, however far it was dragged" {
  var view = window.close_up(vec2(40, 60))
  view.pan_and_zoom(Motion { x: 0, y: 0, dx: 1e6, dy: 1e6 })
  expect (view.center - map_center).length() < 700
  view.pan_and_zoom(Motion { x: 0, y: 0, scale: 0 })
  expect view == window
}

type Pixels = Int where 100 <= it <= 8000

test "on any screen, a close-up is close and the whole map isn't" (
  width: Pixels,
  height: Pixels,
  above: u8,
  below: u8,
) {
  view = Viewport { size: vec2(F32(width), F32(height)), above: F32(above), below: F32(below) }
  expect view.close_up(map_center).is_close() and not view.whole_map().is_close()
}

test "a view trails a point by 24 pixels at most, and doesn't jump to one that's far off" {
  var view = copy window
  view.keep_up(map_center, map_center + vec2(10, 0))
  expect view == window
  view.keep_up(map_center + vec2(10, 0), map_center + vec2(50, 0))
  expect view.center == map_center + vec2(38, 0)
  view.keep_up(map_center + vec2(338, 0), map_center + vec2(340, 0))
  expect view.center == map_center + vec2(40, 0)
}

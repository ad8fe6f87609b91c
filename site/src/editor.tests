import test_tabs { css }
import ./page_helpers {
  canvas, drag_on_map, drag_slider, on_platform, open_panel, open_unseen, point_at, touch_map,
}

with test_tabs

type Drag = slider | stairs | stroke

// A second finger may first tap another line's platform, which takes the panel's sliders away.
type Ending = lifted | canceled | lifted_after_a_tap | canceled_after_a_tap

test "however a drag ends, its change stays, the trial runs, and it's one step of Undo" {
  set_time_limit(5m)
  tab = open_unseen()
  match each(Drag.all) {
    :slider => drag_slider(tab, "Stairs at Millfield", 60)
    :stairs => touch_map(tab, [38, 50, 60].map(x => on_platform(:red, :millfield, F32(x), 0)))
    :stroke => touch_map(tab, [Place.orchard, :docks].map(place => place.center()))
  }

  ending = each(Ending.all)
  if ending is :lifted_after_a_tap | :canceled_after_a_tap {
    touch_map(tab, [on_platform(:blue, :saltmarsh, 70, 0)], finger: 2)
    tab.finger_up(finger: 2)
  }

  if ending is :lifted | :lifted_after_a_tap { tab.finger_up() } else { tab.cancel_touch() }
  expect tab.is_enabled("Undo")
  tab.click("Compare")
  expect tab.texts(css(".report [role=status]")) == ["Running the trial…"]
  tab.click("Compare")
  tab.click("Undo")
  tab.click(css("aside [role=tab]", text: "Red"))
  expect tab.is_disabled("Undo") and tab.value("Stairs at Millfield") == "38"
  expect tab.texts(css("aside [role=tab]")) == ["Red", "Blue", "Green"]
}

// If the panel scrolls in the middle of a drag, the way may move after its pointer is canceled.
test "a slider's drag ends with its touch, even if there's no word of the pointer" {
  set_time_limit(120s)
  tab = open_unseen()
  drag_slider(tab, "Stairs at Millfield", 60)
  expect tab.is_disabled("Undo")
  tab.fire_event("Stairs at Millfield", each("touchend", "touchcancel"))
  expect tab.is_enabled("Undo")
}

test "a drag on the map ends if the mouse's button came up unheard" {
  set_time_limit(120s)
  tab = open_unseen()
  point_at(tab, on_platform(:red, :millfield, 38, 0))
  tab.pointer_down()
  point_at(tab, on_platform(:red, :millfield, 60, 0))
  expect tab.is_disabled("Undo")
  tab.fire_event(canvas, "lostpointercapture")
  expect tab.is_enabled("Undo")
}

test "a drag that ends where it began is no step of Undo, and keeps what can be redone" {
  set_time_limit(120s)
  tab = open_unseen()
  for label in ["Small cars", "Undo"] { tab.click(label) }
  (start, far) = (on_platform(:red, :millfield, 38, 0), on_platform(:red, :millfield, 60, 0))
  drag_on_map(tab, [start, far, start])
  expect tab.is_disabled("Undo") and tab.is_enabled("Redo")
  drag_on_map(tab, [start, far])
  expect tab.is_enabled("Undo") and tab.is_disabled("Redo")
}

test "a stroke opens its line without a place that was refused, as one step of Undo" {
  set_time_limit(120s)
  tab = open_unseen()
  drag_on_map(tab, [Place.orchard, :docks, :cathedral].map(place => place.center()))
  expect tab.texts(css("aside [aria-selected=true]")) == ["Violet"]
  expect tab.texts(css(".name")) == ["Orchard", "Docks"]
  tab.click("Undo")
  expect tab.texts(css("aside [role=tab]")) == ["Red", "Blue", "Green"] and tab.is_disabled("Undo")
}

test "Undo keeps 200 steps" {
  set_time_limit(5m)
  tab = open_panel()
  tab.click("Pause")
  for _ in 0..201 { tab.click("Small cars") }
  for _ in 0..200 {
    expect tab.is_enabled("Undo")
    tab.click("Undo")
  }

  expect tab.is_disabled("Undo") and tab.is_checked("Small cars")
}

import test_tabs { BrowserTab, css, wait }
import ../page_helpers { endings, head_count, loads, open_line, open_panel, open_unseen }
import ../rules/helpers { relief_line }

with test_tabs

const small_cars = "Small cars"

fn legend(tab: BrowserTab) -> Text { tab.texts(css("ul.cars li"))[2] }

// Looks at each line in turn, and returns those whose switch is on.
fn switched_on(tab: BrowserTab) -> List<Text> {
  var found = List<Text>()
  for line in tab.texts(css("aside [role=tab]")) {
    tab.click(line)
    is_on = tab.is_checked(small_cars)
    expect legend(tab) == if is_on { "Full at 14" } else { "Full at 18" }
    if is_on { found.push(line) }
  }

  found
}

test "a relief line's small cars fill at 14 and leave people behind, while Green's take more" {
  set_time_limit(120s)
  tab = open_panel()
  tab.click("Pause")
  open_line(tab, relief_line)
  expect switched_on(tab) == []
  tab.click(small_cars)
  expect switched_on(tab) == ["Violet"]
  for label in ["Red", "Close the Red line", "Violet", "Play"] { tab.click(label) }
  wait(2m)
  stretches = ["Alder Hill to Millfield", "Millfield to Union Square", "Union Square to Exchange"]
  expect stretches.flat_map(stretch => loads(tab, stretch)).max() == 14
  expect (tab.texts(css(".left-behind b"))[0].to_int() else 0) > 0
  tab.click("Green")
  expect tab.texts(css(".loads .car")).any(load => (load.to_int() else 0) > 14)
}

test "a flip is one step of Undo, and a closed line comes back with the cars that it had" {
  tab = open_panel()
  tab.click("Pause")
  open_line(tab, [:orchard, :docks])
  tab.click(small_cars)
  tab.click("Undo")
  expect tab.texts(css(".name")) == ["Orchard", "Docks"] and not tab.is_checked(small_cars)
  tab.click("Redo")
  expect switched_on(tab) == ["Violet"]
  for label in ["Close the Violet line", "Undo"] { tab.click(label) }
  expect switched_on(tab) == ["Violet"]
  tab.click("Close the Violet line")
  open_line(tab, [:orchard, :docks])
  expect switched_on(tab) == [] and tab.texts(css(".name")) == ["Orchard", "Docks"]
}

test "a flip in the rush loses nobody, and one that's taken back while paused leaves no trace" {
  set_time_limit(120s)
  (idle, tab) = (open_panel(), open_panel())
  for it in [idle, tab] { it.click("Pause") }
  tab.click(small_cars)
  expect head_count(tab) == head_count(idle) and endings(tab) == endings(idle)
  tab.click(each("Small cars", "Undo"))
  for it in [idle, tab] { it.click("Play") }
  wait(20s)
  expect head_count(tab) == head_count(idle) and endings(tab) == endings(idle)
  expect tab.texts(css(".loads")) == idle.texts(css(".loads"))
}

test "the legend is for usual cars while a line is being drawn, and when there's no line" {
  tab = open_panel()
  for label in ["Blue", "Close the Blue line", "Green", "Close the Green line"] { tab.click(label) }
  for label in [small_cars, "Draw a line"] { tab.click(label) }
  expect legend(tab) == "Full at 18"
  tab.click("Cancel")
  expect legend(tab) == "Full at 14"
  tab.click("Close the Red line")
  expect legend(tab) == "Full at 18" and tab.count(small_cars) == 0
}

test "the switch comes right after the line's tab, and the shortcuts work while it has the focus" {
  tab = open_panel()
  tab.focus("Red")
  for _ in 0..2 { tab.press("tab") }
  expect tab.is_focused(small_cars)
  tab.press("space")
  expect tab.is_checked(small_cars) and tab.is_focused(small_cars)
  tab.press("ctrl+z")
  expect not tab.is_checked(small_cars) and tab.is_disabled("Undo")
  tab.press("d")
  expect tab.is_visible("Open the line")
}

test "on a phone, the switch is in view without scrolling, and is tall enough for a finger" {
  set_time_limit(120s)
  tab = open_unseen(360, 640)
  box = tab.bounding_box(css(".small-cars"))
  expect box.height >= 44 and box.y + box.height <= 640
  tab.tap(css(".small-cars"))
  expect tab.is_checked(small_cars)
}

import test_tabs { BrowserTab, css, wait }
import ../page_helpers { canvas, loads, open_panel }
import ../rules/helpers { well_placed_exits }
import ../rules/opening

with test_tabs

test "the diagram lists a line's stations, with the loads that the subway has" {
  tab = open_panel()
  expect tab.texts(css(".name")).join(", ")
    == "Alder Hill, Millfield, Union Square, Exchange, Old Market, Stadium"

  // In the morning, trains toward town are packed at the back and have seats at the front.
  inward = loads(tab, "Union Square to Exchange")
  expect inward[0] >= 16 and inward[4] < 8
  expect loads(tab, "Exchange to Union Square").sum() < inward.sum() / 2
  tab.click("Blue")
  expect tab.texts(css(".name")).join(", ") == "Northgate, Union Square, Foundry, Saltmarsh"
}

fn stand(tab: BrowserTab, stretch: Str) -> F64 {
  tab.texts(css("[aria-label='{stretch}'] .stand"))[0].replace(" s", "").to_float()
    else panic("a time")
}

test "trains stand longer where the doors are busy" {
  tab = open_panel()
  expect stand(tab, "Exchange to Old Market") > 4.0
  expect 1.3 < stand(tab, "Millfield to Alder Hill") < 3.0
}

test "sliding the stairs at Exchange fills the front of trains two stations back" {
  tab = open_panel()
  expect loads(tab, "Millfield to Union Square")[4] < 5
  tab.type("Stairs at Exchange", "76")
  wait(45s)
  expect loads(tab, "Millfield to Union Square")[4] >= 8
}

test "a station can have a second staircase, and lose it again" {
  tab = open_panel()
  stairs = css("[aria-label='Stairs at Millfield']")
  tab.click("Add a second staircase at Millfield")
  expect tab.count(stairs) == 2
  tab.click("Remove a second staircase at Millfield")
  expect tab.value(stairs) == "38"
}

test "the arrow keys take a passage past a staircase" {
  tab = open_panel()
  for _ in 0..3 { tab.press_in("Passage to Green at Exchange", "right") }
  expect tab.value("Passage to Green at Exchange") == "22"
  tab.click("Undo")
  expect tab.value("Passage to Green at Exchange") == "6"
}

fn spot_of(tab: BrowserTab, slider: Str) -> Int {
  tab.value(slider).to_int() else panic("a number")
}

// The second staircase is against the first, just clear of it, and at the platform's end.
test "the arrow keys call at every spot where a way has room, and stop at the ends" {
  set_time_limit(120s)
  stairs = each(22, 30, 76)
  (tab, passage) = (open_panel(), "Passage to Green at Exchange")
  tab.press("p")
  tab.click("Add a second staircase at Exchange")
  tab.type(css(".strip input:nth-child(3)"), "{stairs}")
  taken = [14, stairs]
  free = List.filled_by(73, k => k + 4).filter(at => taken.all(other => (other - at).abs() >= 8))
  for (keys, spots) in [(["right", "up"], free), (["left", "down"], free.reversed())] {
    for step, spot in spots[1..] + spots[spots.size - 1..] {
      tab.press_in(passage, keys[step % 2])
      expect spot_of(tab, passage) == spot
    }
  }
}

// The map has this class while a way is pointed out.
fn is_pointing(tab: BrowserTab) -> Bool { tab.attribute(canvas, "class") == "can-grab" }

test "tabbing through a line's panel points out each of its ways, and nothing else" {
  (line, way_count) = each(("Red", 8), ("Blue", 6), ("Green", 7))
  var pointed_out = 0
  tab = open_panel()
  tab.click(line)
  while not tab.is_focused("Draw a line") {
    tab.press("tab")
    expect is_pointing(tab) == (tab.count(css(".strip input:focus")) == 1)
    pointed_out += Int(is_pointing(tab))
  }

  expect pointed_out == way_count
}

test "a way is no longer pointed out once an undo has taken its slider away" {
  tab = open_panel()
  tab.click("Close the Red line")
  tab.focus("Stairs at Northgate")
  expect is_pointing(tab)
  tab.press("ctrl+z")
  expect tab.count("Stairs at Northgate") == 0 and not is_pointing(tab)
}

fn left_behind(tab: BrowserTab) -> Int {
  tab.texts(css(".left-behind b"))[0].to_int() else panic("a number")
}

fn slider_of(id: WayId) -> Text {
  way = opening.layout().way(id) else panic("it's in the opening layout")
  name = if way.leads_to is :line(other) { "Passage to {other.title}" } else { "Stairs" }
  "{name} at {id.place.title}"
}

test "spreading the exits along the train leaves far fewer behind" {
  set_time_limit(120s)
  tab = open_panel()
  before = left_behind(tab)
  for (way, at) in well_placed_exits { tab.type(slider_of(way), "{at}") }
  wait(120s)
  expect before > 60 and left_behind(tab) < before / 2
}

import test_tabs { BoundingBox, BrowserTab, becomes_true, css, wait }
import ../page_helpers { canvas, is_inside, open_panel, open_unseen }

with test_tabs

fn door_costs(tab: BrowserTab) -> List<Int> {
  List.filled_by(10, door => {
    label = tab.attribute(css(".rider ol li:nth-child({door + 1})"), "aria-label")
      else panic("it has one")
    label.cut_last(' ').1?.to_int() else panic("it ends in a number")
  })
}

test "a followed rider's card shows the cheapest door, and goes when they're counted out" {
  set_time_limit(120s)
  tab = open_panel()
  tab.click("Follow a rider")
  costs = door_costs(tab)
  door = 1 + (costs.find(costs.min() else 0) else 0)
  expect tab.texts(css(".chosen")) == ["{door}"]
  expect tab.has_text(css(".doing"), "Walking to door {door} at ")
  expect becomes_true(60s, () => tab.has_text(css(".doing"), "Riding in car {(door + 1) / 2} to "))
  tab.click("Fast")
  expect becomes_true(60s, () => tab.count(css(".rider")) == 0)
}

test "a rider can be let go" {
  tab = open_panel()
  tab.click("Follow a rider")
  tab.click("Stop following")
  expect tab.count(css(".rider")) == 0
}

test "the first rider to be followed is a planner, and Escape goes back to the whole map" {
  set_time_limit(120s)
  tab = open_unseen(1280, 700)
  names = tab.bounding_boxes(css(".place"))
  tab.click("Follow a rider")
  expect tab.texts(css(".rider h2")) == ["A planner, going to Saltmarsh"]
  expect tab.texts(css(".doing")) == ["Walking to door 1 at Old Market"]
  expect tab.texts(css(".rider ul li")) == ["Walk now ×2", "Walk later ×17", "Crowd ×8"]
  wait(2s)
  expect tab.is_enabled("Zoom out")
  tab.press("escape")
  expect tab.count(css(".rider")) == 0
  wait(3s)
  expect tab.is_disabled("Zoom out") and tab.bounding_boxes(css(".place")) == names
}

fn doing(tab: BrowserTab) -> Text { tab.texts(css(".doing")).first() else "counted out" }

// Follows each newcomer to the Red line, until one is riding toward Blue on their way to Foundry.
fn follow_rider_for_foundry(tab: BrowserTab) {
  loop {
    tab.click("Follow a rider")
    if tab.has_text(css(".rider h2"), "going to Foundry") and doing(tab).ends_with("Alder Hill") {
      while doing(tab).ends_with("Alder Hill") { wait(250ms) }
      if doing(tab).starts_with("Riding") { return }
    }

    wait(250ms)
  }
}

// Where the card shows them riding to and changing, and what it says last.
fn rest_of_journey(tab: BrowserTab) -> List<Text> {
  var seen = List<Text>()
  while tab.count(css(".rider")) == 1 {
    stage = doing(tab).cut_text(" in car ").1?.cut(' ').1 else doing(tab)
    if not stage.contains(" door ") and not stage.contains("passage") and seen.last() != stage {
      seen.push(stage)
    }

    wait(250ms)
  }

  seen
}

test "the card stays with a rider whose next line closes, however it goes" {
  set_time_limit(120s)
  tab = open_panel()
  tab.click("Only loners")
  follow_rider_for_foundry(tab)
  tab.click("Pause")
  for label in ["Blue", "Close the Blue line"] { tab.click(label) }
  keys = each("", "ctrl+z ctrl+shift+z", "ctrl+z")
  for key in keys.words() { tab.press(key) }
  tab.click("Play")
  changes: List<Text> = if keys == "ctrl+z" {
    ["Changing to the Blue line at Union Square"]
  } else {
    ["to Exchange", "Changing to the Green line at Exchange"]
  }

  expect rest_of_journey(tab)
    == ["to Union Square"] + changes + ["to Foundry", "Making for the stairs at Foundry"]
}

// Where the ring is once the view has settled, in the middle of what the controls leave free.
fn settled_ring(tab: BrowserTab) -> BoundingBox {
  free = tab.bounding_box(css(".clearing"))
  (x, y) = (free.x + free.width / 2, free.y + free.height / 2)
  BoundingBox { x: x - 12, y: y - 12, width: 24, height: 24 }
}

fn covers(tab: BrowserTab) -> List<BoundingBox> {
  tab.bounding_boxes(css(".rider, .toolbar > *, .counts, .map > * > button, .hint span"))
}

fn expect_in_plain_view(tab: BrowserTab, ring: BoundingBox) {
  expect is_inside(ring, tab.bounding_box(canvas))
  expect not covers(tab).any(cover => cover.overlaps(ring))
}

// Scrolls the card by this much, unless these parts of it are in view already.
fn expect_reached(tab: BrowserTab, parts: Str, count: Int, scroll: F64) {
  card = tab.bounding_box(css(".rider"))
  if not tab.bounding_boxes(parts).all(part => is_inside(part, card)) {
    tab.scroll_by(css(".rider"), 0, scroll)
    wait(250ms)
  }

  expect tab.bounding_boxes(parts).count(part => is_inside(part, card)) == count
}

fn expect_card_readable(tab: BrowserTab) {
  expect is_inside(tab.bounding_box(css(".rider")), tab.bounding_box(css("main")))
  expect_reached(tab, css(".rider p", text: "What each door cost when they chose"), 1, 500)
  expect_reached(tab, css(".rider ul li"), 3, 500)
  expect_reached(tab, "Stop following", 1, -500)
}

test "a followed rider is in plain view and their card can be read, on a phone either way up" {
  set_time_limit(5m)
  (width, height) = each((844, 390), (800, 360), (740, 360), (667, 375), (390, 800), (1280, 700))
  tab = open_unseen(width, height)
  tab.click("Follow a rider")
  wait(2s)
  expect_in_plain_view(tab, settled_ring(tab))
  expect_card_readable(tab)
}

test "a followed rider and their card are in plain view in any window, with the report open or not" {
  set_time_limit(10m)
  tab = open_unseen(1280, 700)
  if each(false, true) { tab.press("c") }
  tab.click("Follow a rider")
  for width in [360, 568, 760, 761, 900, 932, 1000, 1024, 1150, 1280] {
    for height in [320, 430, 600, 660, 690] {
      // In a narrow window, the report has to be scrolled away from over the card.
      tab.resize(width, if width == 360 { height + 200 } else { height })
      if width <= 760 { tab.scroll_by(css(".panes"), 0, 5000) }
      wait(250ms)
      expect_in_plain_view(tab, settled_ring(tab))
      expect_card_readable(tab)
    }
  }
}

// The view trails a rider who's moving. Once they're paused, the map slides by that much.
fn ring_on_pausing(tab: BrowserTab) -> BoundingBox {
  tab.press("p")
  from = tab.bounding_boxes(css(".place"))[0]
  wait(1s)
  (to, ring) = (tab.bounding_boxes(css(".place"))[0], settled_ring(tab))
  BoundingBox { ..ring, x: ring.x + from.x - to.x, y: ring.y + from.y - to.y }
}

test "a rider stays in plain view all through their journey, at any pace" {
  set_time_limit(5m)
  (width, height, line) = each((740, 360, "Red"), (1000, 430, "Green"))
  tab = open_unseen(width, height)
  tab.click(line)
  tab.click("Follow a rider")
  wait(2s)
  tab.set_frame_rate(20)
  while tab.count(css(".rider")) == 1 {
    tab.press("f")
    wait(600ms)
    ring = ring_on_pausing(tab)
    if tab.count(css(".rider")) == 1 { expect_in_plain_view(tab, ring) }
  }
}

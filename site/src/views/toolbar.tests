import test_tabs { BrowserTab, css, wait }
import ../page_helpers { endings, head_count, loads, open_panel, opening_subway }

with test_tabs

test "the head count adds up, and each figure is under its own name" {
  expected = opening_subway().census()
  tab = open_panel()
  expect tab.texts(css(".head-count span"))[1..3]
    == ["{expected.in_stations} in stations", "{expected.on_trains} on trains"]
  wait(5s)
  [entered, in_stations, on_trains, out] = head_count(tab) else panic("there are four")
  expect entered == in_stations + on_trains + out and min(in_stations, on_trains) > 100
}

test "the counted out are in three parts, and closing a line only adds to those cut off" {
  expected = opening_subway().census()
  tab = open_panel()
  tab.click("Pause")
  expect tab.texts(css(".endings span"))
    == ["{expected.arrived} arrived", "{expected.gave_up} gave up", "0 cut off"]
  before = head_count(tab)
  expect expected.gave_up > 0 and expected.arrived + expected.gave_up == before[3]

  for label in ["Blue", "Close the Blue line"] { tab.click(label) }
  fall = before[1..3].sum() - head_count(tab)[1..3].sum()
  expect fall > 0 and endings(tab) == [expected.arrived, expected.gave_up, fall]
  tab.click("Undo")
  expect endings(tab) == [expected.arrived, expected.gave_up, fall]
}

test "the page opens with 1,339 entered, and closing Blue cuts off 151 of them" {
  tab = open_panel()
  tab.click("Pause")
  expect head_count(tab) == [1339, 285, 320, 734] and endings(tab) == [705, 29, 0]
  for label in ["Blue", "Close the Blue line"] { tab.click(label) }
  expect head_count(tab) == [1339, 209, 245, 885] and endings(tab) == [705, 29, 151]
}

fn entering_in(tab: BrowserTab, time: Duration) -> Int {
  before = head_count(tab)[0]
  wait(time)
  head_count(tab)[0] - before
}

test "the subway can be paused and hurried" {
  tab = open_panel()
  usual = entering_in(tab, 32s)
  tab.press("p")
  expect entering_in(tab, 8s) == 0
  tab.click("Fast")
  expect usual * 4 / 5 < entering_in(tab, 8s) < usual * 6 / 5
}

test "the day moves on by itself, and can be skipped ahead" {
  set_time_limit(120s)
  tab = open_panel()
  now = css("[aria-label='Time of day'] [aria-pressed=true]")
  expect tab.texts(now) == ["Morning"]
  tab.click("Evening")
  tab.click("Fast")
  wait(39s)
  expect tab.texts(now) == ["Match night"]
}

test "a move can be undone and redone" {
  tab = open_panel()
  expect tab.is_disabled("Undo")
  tab.type("Stairs at Exchange", "60")
  tab.click("Undo")
  expect tab.value("Stairs at Exchange") == "14"
  tab.click("Redo")
  expect tab.value("Stairs at Exchange") == "60"
}

test "a move whose key is still down is undone whole" {
  tab = open_panel()
  tab.focus("Stairs at Exchange")
  tab.key_down("right")
  expect tab.value("Stairs at Exchange") == "15"
  tab.press("ctrl+z")
  expect tab.value("Stairs at Exchange") == "14"
}

test "a city of loners spreads itself along the train" {
  set_time_limit(120s)
  tab = open_panel()
  expect not loads(tab, "Millfield to Union Square").all(load => 5 < load < 16)
  tab.click("Only loners")
  wait(100s)
  expect loads(tab, "Millfield to Union Square").all(load => 5 < load < 16)
}

test "the help opens and closes" {
  tab = open_panel()
  tab.click("Help")
  expect tab.is_visible("Why is one end packed?") and tab.is_visible("Did my move help?")
  expect tab.is_visible("Compare two layouts, or stop")
  expect tab.is_visible("Aren't the cars just too small?")
  tab.click("Back to the trains")
  expect not tab.is_visible("Why is one end packed?")
}

test "the help opens at its top, though it's taller than the window" {
  tab = open_panel()
  tab.resize(1280, 700)
  tab.click("Help")
  expect tab.bounding_box(css("dialog h2:first-child")).y > 0
}

test "the controls fit a phone" {
  tab = open_panel()
  tab.resize(390, 800)
  for label in ["Match night", "Fast", "Compare", "Help", "Add a second staircase at Alder Hill"] {
    box = tab.bounding_box(label)
    expect box.x + box.width <= 390 and box.y + box.height <= 800
  }
}

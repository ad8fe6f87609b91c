import test_tabs { BrowserTab, css, wait }
import ../page_helpers { head_count, loads, open_panel }

with test_tabs

fn entering_in(tab: BrowserTab, time: Duration) -> Int {
  before = head_count(tab)[0]
  wait(time)
  head_count(tab)[0] - before
}

test "the subway can be paused and hurried" {
  tab = open_panel()
  usual = entering_in(tab, 32s)
  tab.press("p")
  expect entering_in(tab, 8s) == 0
  tab.click("Fast")
  expect usual * 4 / 5 < entering_in(tab, 8s) < usual * 6 / 5
}

test "the day moves on by itself, and can be skipped ahead" {
  set_time_limit(120s)
  tab = open_panel()
  now = css("[aria-label='Time of day'] [aria-pressed=true]")
  expect tab.texts(now) == ["Morning"]
  tab.click("Evening")
  tab.click("Fast")
  wait(39s)
  expect tab.texts(now) == ["Match night"]
}

test "a move can be undone and redone" {
  tab = open_panel()
  expect tab.is_disabled("Undo")
  tab.type("Stairs at Exchange", "60")
  tab.click("Undo")
  expect tab.value("Stairs at Exchange") == "14"
  tab.click("Redo")
  expect tab.value("Stairs at Exchange") == "60"
}

test "a move whose key is still down is undone whole" {
  tab = open_panel()
  tab.focus("Stairs at Exchange")
  tab.key_down("right")
  expect tab.value("Stairs at Exchange") == "15"
  tab.press("ctrl+z")
  expect tab.value("Stairs at Exchange") == "14"
}

test "a city of loners spreads itself along the train" {
  set_time_limit(120s)
  tab = open_panel()
  expect not loads(tab, "Millfield to Union Square").all(load => 5 < load < 16)
  tab.click("Only loners")
  wait(100s)
  expect loads(tab, "Millfield to Union Square").all(load => 5 < load < 16)
}

test "the controls fit a phone" {
  tab = open_panel()
  tab.resize(390, 800)
  for label in ["Match night", "Fast", "Compare", "Help", "Add a second staircase at Alder Hill"] {
    box = tab.bounding_box(label)
    expect box.x + box.width <= 390 and box.y + box.height <= 800
  }
}

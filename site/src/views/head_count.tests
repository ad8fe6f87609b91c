import test_tabs { css, wait }
import ../page_helpers { endings, head_count, open_panel }
import ../rules/helpers { opening_subway }

with test_tabs

test "the head count adds up, and each figure is under its own name" {
  expected = opening_subway().census()
  tab = open_panel()
  expect tab.texts(css(".head-count span"))[1..3]
    == ["{expected.in_stations} in stations", "{expected.on_trains} on trains"]
  wait(5s)
  [entered, in_stations, on_trains, out] = head_count(tab) else panic("there are four")
  expect entered == in_stations + on_trains + out and min(in_stations, on_trains) > 100
}

test "the counted out are in three parts, and closing a line only adds to those cut off" {
  expected = opening_subway().census()
  tab = open_panel()
  tab.click("Pause")
  expect tab.texts(css(".endings span"))
    == ["{expected.arrived} arrived", "{expected.gave_up} gave up", "0 cut off"]
  before = head_count(tab)
  expect expected.gave_up > 0 and expected.arrived + expected.gave_up == before[3]

  for label in ["Blue", "Close the Blue line"] { tab.click(label) }
  fall = before[1..3].sum() - head_count(tab)[1..3].sum()
  expect fall > 0 and endings(tab) == [expected.arrived, expected.gave_up, fall]
  tab.click("Undo")
  expect endings(tab) == [expected.arrived, expected.gave_up, fall]
}

test "the page opens with 1,339 entered, and closing Blue cuts off 151 of them" {
  tab = open_panel()
  tab.click("Pause")
  expect head_count(tab) == [1339, 285, 320, 734] and endings(tab) == [705, 29, 0]
  for label in ["Blue", "Close the Blue line"] { tab.click(label) }
  expect head_count(tab) == [1339, 209, 245, 885] and endings(tab) == [705, 29, 151]
}

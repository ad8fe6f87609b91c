import test_tabs { BrowserTab, css, wait }
import ../page_helpers {
  endings, head_count, on_platform, open_line, open_panel, open_unseen, point_at,
}

with test_tabs

const running = "Running the trial…"

fn status(tab: BrowserTab) -> Text { tab.texts(css(".report [role=status]")).join("") }

// Each row's title, Before, Now and difference.
fn rows(tab: BrowserTab) -> List<List<Text>> {
  tab.texts(css(".report tbody td")).chunks(4).map(cells => cells.map(cell => cell))
}

fn finished(tab: BrowserTab) -> List<List<Text>> {
  wait(250ms)
  expect status(tab).starts_with("The same ")
  rows(tab)
}

fn shows_no_figures(tab: BrowserTab) -> Bool {
  tab.count(css(".report .note b")) == 0 and rows(tab).all(row => row[1..] == ["…", "…", "…"])
}

fn pick(tab: BrowserTab, period: Str) { tab.click(css(".report .segmented button", text: period)) }

fn chosen(tab: BrowserTab, inside: Str) -> List<Text> {
  tab.texts(css("{inside} .segmented:first-of-type [aria-pressed=true]"))
}

fn move_stairs(tab: BrowserTab) {
  tab.type("Stairs at Exchange", "76")
  tab.press("enter")
}

// rules/report.tests holds these figures to the ticket's ranges.
const opening: List<List<Text>> = [
  ["Set out", "3,320", "3,320", "0"],
  ["Arrived", "1,926", "1,926", "0"],
  ["Gave up", "83", "83", "0"],
  ["No route", "1,311", "1,311", "0"],
  ["Left behind", "433", "433", "0"],
  ["on Red", "426", "426", "0"],
  ["on Blue", "0", "0", "0"],
  ["on Green", "7", "7", "0"],
  ["Average journey", "43.8 s", "43.8 s", "0.0 s"],
]

const stairs_moved: List<List<Text>> = [
  ["Set out", "3,320", "3,320", "0"],
  ["Arrived", "1,926", "1,965", "+39 better"],
  ["Gave up", "83", "44", "−39 better"],
  ["No route", "1,311", "1,311", "0"],
  ["Left behind", "433", "314", "−119 better"],
  ["on Red", "426", "286", "−140 better"],
  ["on Blue", "0", "0", "0"],
  ["on Green", "7", "28", "+21 worse"],
  ["Average journey", "43.7 s", "43.6 s", "−0.1 s better"],
]

test "the button and the key open and close the report, which says when it's running" {
  set_time_limit(120s)
  tab = open_panel()
  tab.click("Compare")
  expect status(tab) == running and shows_no_figures(tab)
  expect finished(tab) == opening and tab.texts(css(".report .note b")) == ["1,926"]
  tab.press("c")
  expect tab.count(css(".report")) == 0
  tab.press("c")
  tab.click("Close the report")
  expect tab.count(css(".report")) == 0
}

test "the figures are the same whatever the pace, the frame rate or the map's past" {
  set_time_limit(120s)
  tab = open_panel()
  tab.press("c")
  expect finished(tab) == opening
  tab.reload()
  for label in ["Close the Red line", "Undo", each("Pause", "Fast")] { tab.click(label) }
  tab.set_frame_rate(7)
  wait(3s)
  tab.press("c")
  expect finished(tab) == opening
}

test "the trial takes the map's kind of rider, and runs again when that changes" {
  set_time_limit(120s)
  tab = open_panel()
  tab.press("c")
  _ = finished(tab)
  tab.click("Only loners")
  expect status(tab) == running and shows_no_figures(tab)
  [_, before, now, _] = finished(tab)[4] else panic("there are four columns")
  expect before == now and (now.to_int() else 999) < 40
  expect status(tab) == "The same loners tried both layouts."
}

test "a drag on the map hides the figures at once, and runs the trial on the drop" {
  set_time_limit(5m)
  tab = open_unseen(330 + 950 + 360, 804)
  tab.press("c")
  expect finished(tab) == opening
  point_at(tab, on_platform(:red, :exchange, 14, 0))
  tab.pointer_down()
  point_at(tab, on_platform(:red, :exchange, 90, 0))
  wait(1s)
  expect status(tab) == "The trial will run when you let go." and shows_no_figures(tab)
  tab.pointer_up()
  expect status(tab) == running and shows_no_figures(tab)
  expect finished(tab) == stairs_moved
}

test "a move is dropped even if its slider never hears the key come up" {
  set_time_limit(120s)
  tab = open_panel()
  tab.press("c")
  tab.focus("Stairs at Exchange")
  tab.key_down("right")
  tab.key_down(each("tab", "d"))
  expect finished(tab).size == 9
}

test "the trial begins at the map's time of day, and from then on each has its own" {
  set_time_limit(120s)
  tab = open_panel()
  move_stairs(tab)
  tab.press("c")
  expect finished(tab) == stairs_moved
  pick(tab, "Match night")
  expect status(tab) == running and shows_no_figures(tab)
  night = finished(tab)
  expect night != stairs_moved and chosen(tab, ".toolbar") == ["Morning"]
  tab.click(css(".toolbar button", text: "Evening"))
  expect rows(tab) == night and chosen(tab, ".report") == ["Match night"]
  for _ in 0..2 { tab.press("c") }
  expect chosen(tab, ".report") == ["Evening"] and shows_no_figures(tab)
}

test "a layout that's kept as Before stays through Undo and Redo" {
  set_time_limit(120s)
  tab = open_panel()
  move_stairs(tab)
  tab.press("c")
  tab.click("Keep as Before")
  kept = finished(tab)

  // The average journey now covers everyone who arrives with the stairs moved.
  expect kept[..8].map(row => row[1]) == stairs_moved[..8].map(row => row[2])
  expect tab.texts(css(".report .note b")) == ["1,965"]
  expect kept.all(row => row[1] == row[2] and (row[3] == "0" or row[3] == "0.0 s"))
  tab.click("Undo")
  expect tab.value("Stairs at Exchange") == "14" and tab.is_disabled("Undo")
  undone = finished(tab)
  expect undone.map(row => (row[2], row[1])) == stairs_moved.map(row => (row[1], row[2]))
  expect undone[2][3].starts_with("+") and undone[2][3].ends_with("worse")
  tab.click("Redo")
  expect finished(tab) == kept
}

test "a line that's only in one layout has dashes under the other" {
  set_time_limit(120s)
  tab = open_panel()
  open_line(tab, [:orchard, :docks])
  for label in ["Green", "Close the Green line", "Compare"] { tab.click(label) }
  expect finished(tab)[7..9] == [["on Green", "7", "–", "–"], ["on Violet", "–", "0", "–"]]
  for color in ["Red", "Blue", "Violet"] { tab.click("Close the {color} line") }
  expect finished(tab)[3] == ["No route", "1,311", "3,320", "+2,009 worse"]
  expect rows(tab)[8] == ["Average journey", "–", "–", "–"]
  expect tab.texts(css(".report .note b")) == ["0"]
}

test "a half-drawn line is no part of Now, or of what's kept as Before" {
  set_time_limit(120s)
  tab = open_panel()
  for label in ["Draw a line", "Orchard", "Docks", "Compare", "Keep as Before"] { tab.click(label) }
  expect finished(tab) == opening
  tab.click("Close the report")
  expect tab.texts(css(".route")) == ["Orchard → Docks"]
}

test "a change that's undone never has its figures shown afterward" {
  set_time_limit(120s)
  tab = open_panel()
  tab.press("c")
  if each(true, false) { _ = finished(tab) }
  for label in ["Blue", "Close the Blue line"] { tab.click(label) }
  wait(each(5ms, 250ms))
  tab.click("Undo")
  always(() => rows(tab) == opening or shows_no_figures(tab), () => wait(1s))
  expect finished(tab) == opening
}

test "comparing changes nothing on the map" {
  set_time_limit(120s)
  (idle, tab) = (open_panel(), open_panel())
  tab.press("c")
  pick(tab, "Evening")
  expect finished(tab) != opening
  tab.click("Keep as Before")
  tab.press("c")
  wait(1m)
  expect head_count(tab) == head_count(idle) and endings(tab) == endings(idle)
  expect tab.screen() == idle.screen()
}

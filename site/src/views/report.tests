import test_tabs { BrowserTab, css, wait }
import ../page_helpers {
  desktop_width, draft_line, drag_slider, endings, head_count, on_platform, open_line, open_panel,
  open_unseen, point_at, report_width,
}
import ../rules/city { Place }
import ../rules/helpers { relief_line }
import ../rules/opening
import ../rules/outcome { Outcome, Setup, Stretch }

with test_tabs

const running = "Running the trial…"

fn status(tab: BrowserTab) -> Text { tab.texts(css(".report [role=status]")).join("") }

// Each row's title, Before, Now and difference.
fn rows(tab: BrowserTab) -> List<List<Text>> {
  tab.texts(css(".report tbody td")).chunks(4).map(cells => cells.map(cell => cell))
}

fn finished(tab: BrowserTab) -> List<List<Text>> {
  wait(250ms)
  expect status(tab).starts_with("The same ")
  rows(tab)
}

fn shows_no_figures(tab: BrowserTab) -> Bool {
  tab.count(css(".report .note b")) == 0
    and rows(tab).all(row => row[1..] == ["…", "…", "…"])
    and not tab.texts(css(".stretch")).any(text => text.bytes.any(byte => byte.is_digit()))
}

fn pick(tab: BrowserTab, period: Str) { tab.click(css(".report .segmented button", text: period)) }

fn chosen(tab: BrowserTab, inside: Str) -> List<Text> {
  tab.texts(css("{inside} .segmented:first-of-type [aria-pressed=true]"))
}

fn move_stairs(tab: BrowserTab) {
  tab.type("Stairs at Exchange", "76")
  tab.press("enter")
}

// The morning's report on the opening layout, and then with the stairs at Exchange at the far end.
const unchanged: List<List<Text>> = [
  ["Set out", "3,320", "3,320", "0"],
  ["Arrived", "1,926", "1,926", "0"],
  ["Gave up", "83", "83", "0"],
  ["No route", "1,311", "1,311", "0"],
  ["Left behind", "433", "433", "0"],
  ["on Red", "426", "426", "0"],
  ["on Blue", "0", "0", "0"],
  ["on Green", "7", "7", "0"],
  ["Average journey", "43.8 s", "43.8 s", "0.0 s"],
]

const stairs_moved: List<List<Text>> = [
  ["Set out", "3,320", "3,320", "0"],
  ["Arrived", "1,926", "1,965", "+39 better"],
  ["Gave up", "83", "44", "−39 better"],
  ["No route", "1,311", "1,311", "0"],
  ["Left behind", "433", "314", "−119 better"],
  ["on Red", "426", "286", "−140 better"],
  ["on Blue", "0", "0", "0"],
  ["on Green", "7", "28", "+21 worse"],
  ["Average journey", "43.7 s", "43.6 s", "−0.1 s better"],
]

test "the button and the key open and close the report, which says when it's running" {
  set_time_limit(120s)
  tab = open_panel()
  tab.click("Compare")
  expect status(tab) == running and shows_no_figures(tab)
  expect finished(tab) == unchanged and tab.texts(css(".report .note b")) == ["1,926"]
  tab.press("c")
  expect tab.count(css(".report")) == 0
  tab.press("c")
  tab.click("Close the report")
  expect tab.count(css(".report")) == 0
}

test "the figures are the same whatever the pace, the frame rate or the map's past" {
  set_time_limit(120s)
  tab = open_panel()
  tab.press("c")
  expect finished(tab) == unchanged
  tab.reload()
  for label in ["Close the Red line", "Undo", each("Pause", "Fast")] { tab.click(label) }
  tab.set_frame_rate(7)
  wait(3s)
  tab.press("c")
  expect finished(tab) == unchanged
}

test "the trial takes the map's kind of rider, and runs again when that changes" {
  set_time_limit(120s)
  tab = open_panel()
  tab.press("c")
  _ = finished(tab)
  tab.click("Only loners")
  expect status(tab) == running and shows_no_figures(tab)
  [_, before, now, _] = finished(tab)[4] else panic("there are four columns")
  expect before == now and (now.to_int() else 999) < 40
  expect status(tab) == "The same loners tried both layouts."
}

test "a drag on the map hides the figures at once, and runs the trial on the drop" {
  set_time_limit(5m)
  tab = open_unseen(desktop_width + report_width)
  tab.press("c")
  expect finished(tab) == unchanged
  point_at(tab, on_platform(:red, :exchange, 14, 0))
  tab.pointer_down()
  point_at(tab, on_platform(:red, :exchange, 90, 0))
  wait(1s)
  expect status(tab) == "The trial will run when you let go." and shows_no_figures(tab)
  tab.pointer_up()
  expect status(tab) == running and shows_no_figures(tab)
  expect finished(tab) == stairs_moved
}

test "README.md's example gives the figures that it shows" {
  set_time_limit(120s)
  tab = open_unseen()
  tab.click("Compare")
  pick(tab, "Morning")
  drag_slider(tab, "Stairs at Exchange", 76)
  tab.finger_up()
  expect finished(tab) == stairs_moved
  (before, now) = averages(tab, "Alder Hill to Millfield")
  expect [before[0], now[0], before[4], now[4]] == ["15.4", "13.4", "0.6", "4.3"]
}

test "a move is dropped even if its slider never hears the key come up" {
  set_time_limit(120s)
  tab = open_panel()
  tab.press("c")
  tab.focus("Stairs at Exchange")
  tab.key_down("right")
  tab.key_down(each("tab", "d"))
  expect finished(tab).size == 9
}

test "a touch that's canceled on a slider runs the trial, and is one step of Undo" {
  set_time_limit(120s)
  tab = open_unseen(390, 800)
  tab.click("Compare")
  drag_slider(tab, "Stairs at Exchange", 42)
  expect status(tab) == "The trial will run when you let go."
  tab.cancel_touch()
  expect finished(tab)[0] == unchanged[0] and tab.value("Stairs at Exchange") == "42"
  drag_slider(tab, "Stairs at Millfield", 60)
  tab.finger_up()
  expect tab.value("Stairs at Millfield") == "60"
  tab.click("Undo")
  expect tab.value("Stairs at Millfield") == "38" and tab.value("Stairs at Exchange") == "42"
  tab.click("Undo")
  expect tab.value("Stairs at Exchange") == "14" and tab.is_disabled("Undo")
}

test "the trial begins at the map's time of day, and from then on each has its own" {
  set_time_limit(120s)
  tab = open_panel()
  move_stairs(tab)
  tab.press("c")
  expect finished(tab) == stairs_moved
  pick(tab, "Match night")
  expect status(tab) == running and shows_no_figures(tab)
  night = finished(tab)
  expect night != stairs_moved and chosen(tab, ".toolbar") == ["Morning"]
  tab.click(css(".toolbar button", text: "Evening"))
  expect rows(tab) == night and chosen(tab, ".report") == ["Match night"]
  for _ in 0..2 { tab.press("c") }
  expect chosen(tab, ".report") == ["Evening"] and shows_no_figures(tab)
}

test "a layout that's kept as Before stays through Undo and Redo" {
  set_time_limit(120s)
  tab = open_panel()
  move_stairs(tab)
  tab.press("c")
  tab.click("Keep as Before")
  kept = finished(tab)

  // The average journey now covers everyone who arrives with the stairs moved.
  expect kept[..8].map(row => row[1]) == stairs_moved[..8].map(row => row[2])
  expect tab.texts(css(".report .note b")) == ["1,965"]
  expect kept.all(row => row[1] == row[2] and (row[3] == "0" or row[3] == "0.0 s"))
  tab.click("Undo")
  expect tab.value("Stairs at Exchange") == "14" and tab.is_disabled("Undo")
  undone = finished(tab)
  expect undone.map(row => (row[2], row[1])) == stairs_moved.map(row => (row[1], row[2]))
  expect undone[2][3].starts_with("+") and undone[2][3].ends_with("worse")
  tab.click("Redo")
  expect finished(tab) == kept
}

test "a line that's only in one layout has dashes under the other" {
  set_time_limit(120s)
  tab = open_panel()
  open_line(tab, [:orchard, :docks])
  for label in ["Green", "Close the Green line", "Compare"] { tab.click(label) }
  expect finished(tab)[7..9] == [["on Green", "7", "–", "–"], ["on Violet", "–", "0", "–"]]
  for color in ["Red", "Blue", "Violet"] { tab.click("Close the {color} line") }
  expect finished(tab)[3] == ["No route", "1,311", "3,320", "+2,009 worse"]
  expect rows(tab)[8] == ["Average journey", "–", "–", "–"]
  expect tab.texts(css(".report .note b")) == ["0"]
}

test "a half-drawn line is no part of Now, or of what's kept as Before" {
  set_time_limit(120s)
  tab = open_panel()
  draft_line(tab, [:orchard, :docks])
  for label in ["Compare", "Keep as Before"] { tab.click(label) }
  expect finished(tab) == unchanged
  tab.click("Close the report")
  expect tab.texts(css(".route")) == ["Orchard → Docks"]
}

test "a change that's undone never has its figures shown afterward" {
  set_time_limit(120s)
  tab = open_panel()
  tab.press("c")
  if each(true, false) { _ = finished(tab) }
  tab.click(css("aside [role=tab]", text: "Blue"))
  tab.click("Close the Blue line")
  wait(each(5ms, 250ms))
  tab.click("Undo")
  always(() => rows(tab) == unchanged or shows_no_figures(tab), () => wait(1s))
  expect finished(tab) == unchanged
}

test "comparing changes nothing on the map" {
  set_time_limit(120s)
  (idle, tab) = (open_panel(), open_panel())
  tab.press("c")
  pick(tab, "Evening")
  expect finished(tab) != unchanged
  tab.click("Keep as Before")
  stays_open = each(false, true)
  if not stays_open { tab.press("c") }
  wait(1m)
  if stays_open { tab.press("c") }
  expect head_count(tab) == head_count(idle) and endings(tab) == endings(idle)
  expect tab.screen() == idle.screen()
}

fn look_at(tab: BrowserTab, line: Str) { tab.click(css(".report [role=tab]", text: line)) }

// The five cars and the stop's time under Before, and then under Now.
fn averages(tab: BrowserTab, stretch: Str) -> (List<Text>, List<Text>) {
  cells = tab.texts(css("[aria-label='From {stretch}'] .averages > span"))
  expect cells.size == 14 and cells[0] == "Before" and cells[7] == "Now"
  (cells[1..7], cells[8..])
}

fn tenths(text: Str) -> Int {
  text.replace(".", "").replace(" s", "").to_int() else panic("a number")
}

test "each stretch has its own trains' averages, and the stairs' car fills three stations back" {
  set_time_limit(120s)
  tab = open_panel()
  move_stairs(tab)
  tab.press("c")
  _ = finished(tab)
  expect tab.count(css(".stretch")) == 10
  for stretch, traffic in Outcome.of(Setup { layout: opening.layout(), period: :morning }).traffic {
    look_at(tab, stretch.line.title)
    totals = traffic.totals
    for column, cell in averages(tab, "{stretch.from.title} to {stretch.to.title}").0 {
      total = if column < 5 { F64(totals.loads[column]) } else { totals.seconds }
      expect (F64(tenths(cell)) - 10 * total / F64(totals.trains)).abs() <= 0.501
    }
  }

  look_at(tab, "Red")
  (before, now) = averages(tab, "Alder Hill to Millfield")
  expect tenths(now[4]) >= tenths(before[4]) + 15
  (was, stands) = averages(tab, "Exchange to Old Market")
  expect tab.texts(css("[aria-label='From Exchange to Old Market'] .change"))
    == ["+0.{tenths(stands[5]) - tenths(was[5])} s worse"]
}

test "a line of either layout can be looked at, with dashes under the other" {
  set_time_limit(120s)
  tab = open_panel()
  open_line(tab, [:orchard, :docks])
  for label in ["Green", "Close the Green line", "Compare"] { tab.click(label) }
  _ = finished(tab)
  expect tab.texts(css(".report [role=tab]")) == ["Red", "Blue", "Green", "Violet"]
  look_at(tab, "Green")
  (before, gone) = averages(tab, "Cathedral to Foundry")
  expect gone.all(it => it == "–") and before.sum(it => tenths(it)) > 0
  look_at(tab, "Violet")
  (missing, now) = averages(tab, "Orchard to Docks")
  expect missing.all(it => it == "–") and now.sum(it => tenths(it)) > 0
  expect tab.texts(css(".change")) == ["–", "–"]

  for color in ["Red", "Blue", "Violet"] { tab.click("Close the {color} line") }
  expect tab.texts(css(".report [aria-selected=true]")) == ["Red"]
  tab.click("Keep as Before")
  expect finished(tab).size == 6 and tab.count(css(".stretch")) == 0
}

fn with_red_drawn_again(places: [Place]) -> BrowserTab {
  tab = open_panel()
  for label in ["Pause", "Close the Red line"] { tab.click(label) }
  open_line(tab, places)
  tab.click("Compare")
  _ = finished(tab)
  tab
}

fn cars_before(tab: BrowserTab, stretch: Str) -> Text { averages(tab, stretch).0[..5].join(", ") }

test "a line that's drawn from its other end turns even the rows that only Before has" {
  set_time_limit(120s)
  tab = with_red_drawn_again([:stadium, :old_market, :exchange, :union_square, :millfield])
  expect cars_before(tab, "Millfield to Union Square") == "2.6, 5.8, 8.6, 10.3, 16.3"
  expect cars_before(tab, "Alder Hill to Millfield") == "0.6, 2.0, 2.0, 4.7, 15.4"
  expect cars_before(tab, "Millfield to Alder Hill") == "0.1, 0.2, 0.0, 0.5, 2.4"
}

test "a line that's drawn from its other end, without Stadium, turns Before's row to Stadium" {
  set_time_limit(120s)
  tab = with_red_drawn_again([:old_market, :exchange, :union_square, :millfield, :alder_hill])
  expect cars_before(tab, "Old Market to Stadium") == "3.4, 0.2, 0.2, 0.3, 0.0"
}

test "a line that's drawn shorter, from the same end, turns no row" {
  set_time_limit(120s)
  tab = with_red_drawn_again([:millfield, :union_square, :exchange])
  expect cars_before(tab, "Alder Hill to Millfield") == "15.4, 4.7, 2.0, 2.0, 0.6"
}

test "no row is turned if just half of what's shared comes the other way" {
  set_time_limit(120s)
  tab = with_red_drawn_again([:millfield, :alder_hill, :weavers, :foundry, :exchange, :old_market])
  expect cars_before(tab, "Alder Hill to Millfield") == "15.4, 4.7, 2.0, 2.0, 0.6"
  expect cars_before(tab, "Exchange to Old Market") == "1.2, 1.3, 1.0, 9.3, 4.6"
}

test "the report fits a phone, and a line can be drawn while it's open" {
  set_time_limit(120s)
  tab = open_panel()
  tab.resize(each(390, 360), 800)
  for label in ["Green", "Close the Green line", "Compare"] { tab.click(label) }
  _ = finished(tab)
  pane = tab.bounding_box(css(".report"))
  for box in tab.bounding_boxes(css(".report :is(td, button, .stop, .change)")) {
    expect box.x + box.width <= pane.x + pane.width
  }

  tab.press("d")
  wait(250ms)
  cancel = tab.bounding_box("Cancel")
  expect cancel.y + cancel.height <= 801
}

fn small_cars(tab: BrowserTab) -> List<Text> { tab.texts(css(".report .sizes p")) }

fn differs_in_nothing(tab: BrowserTab) -> Bool {
  finished(tab).all(row => row[1] == row[2] and (row[3] == "0" or row[3] == "0.0 s"))
}

test "a flip runs the report again, which says where each line has small cars" {
  set_time_limit(120s)
  tab = open_panel()
  tab.click("Pause")
  open_line(tab, [:orchard, :docks])
  for label in ["Compare", "Keep as Before"] { tab.click(label) }
  expect differs_in_nothing(tab) and small_cars(tab) == ["Neither layout has small cars."]
  tab.click("Small cars")
  expect status(tab) == running and shows_no_figures(tab)
  expect differs_in_nothing(tab) and small_cars(tab) == ["Violet has small cars in Now alone."]
  (before, now) = averages(tab, "Orchard to Docks")
  expect before == now
  tab.click("Keep as Before")
  expect differs_in_nothing(tab)
  expect small_cars(tab) == ["Violet has small cars in both Before and Now."]

  for label in ["Close the Violet line", "Small cars"] { tab.click(label) }
  expect small_cars(tab)
    == ["Red has small cars in Now alone.", "Violet has small cars in Before alone."]
}

// Each row's title, Before and Now.
fn both_sides(tab: BrowserTab) -> List<List<Text>> { finished(tab).map(row => row[..3]) }

test "an evening of strollers is reported in full, with Green's cars small and Blue closed" {
  set_time_limit(120s)
  tab = open_panel()
  for label in ["Pause", "Evening", "Only strollers", "Green", "Small cars"] { tab.click(label) }
  for label in ["Blue", "Close the Blue line", "Compare"] { tab.click(label) }
  expect both_sides(tab) == [
    ["Set out", "2,624", "2,624"],
    ["Arrived", "1,627", "1,135"],
    ["Gave up", "23", "3"],
    ["No route", "974", "1,486"],
    ["Left behind", "673", "503"],
    ["on Red", "533", "366"],
    ["on Blue", "5", "–"],
    ["on Green", "135", "137"],
    ["Average journey", "44.6 s", "45.9 s"],
  ]
  expect tab.texts(css(".report .note b")) == ["1,116"]
}

test "a third line at Alder Hill gets its stairs and passages, and is part of the report" {
  set_time_limit(120s)
  tab = open_panel()
  tab.click("Pause")
  open_line(tab, relief_line)
  open_line(tab, [:alder_hill, :northgate])
  ways = ["Stairs", "Passage to Red", "Passage to Violet"]
  expect ways.map(way => tab.value("{way} at Alder Hill")) == ["12", "4", "21"]
  tab.click("Compare")
  figures = both_sides(tab)
  expect [1, 2, 4].map(row => (figures[row][0], figures[row][2]))
    == [("Arrived", "2,000"), ("Gave up", "9"), ("Left behind", "195")]
  expect figures.last() == ["Average journey", "43.8 s", "42.6 s"]
  expect tab.texts(css(".report .note b")) == ["1,921"]
}

// The first car from Millfield to Union Square, under Before and under Now.
fn first_car_styles(tab: BrowserTab) -> List<Text> {
  [2, 3].map(row => {
    side = "[aria-label='From Millfield to Union Square'] .averages:nth-child({row})"
    tab.attribute(css("{side} > :nth-child(2)"), "style") else panic("it has a color")
  })
}

test "each side's loads are colored by that side's cars" {
  set_time_limit(120s)
  tab = open_panel()
  for label in ["Small cars", "Compare"] { tab.click(label) }
  figures = finished(tab)
  expect figures[2] == ["Gave up", "83", "131", "+48 worse"]
  expect figures[5] == ["on Red", "426", "667", "+241 worse"]
  (before, now) = averages(tab, "Millfield to Union Square")
  expect (before[0], now[0]) == ("16.3", "12.8")

  // Both are nearly full, and so nearly red. In a usual car, 12.8 would be orange.
  styles = first_car_styles(tab)
  expect styles[0].contains("#ff4") and styles[0].contains("--share: 0.905")
  expect styles[1].contains("#ff4") and styles[1].contains("--share: 0.914")
  for label in ["Keep as Before", "Undo"] { tab.click(label) }
  _ = finished(tab)
  expect first_car_styles(tab) == styles.reversed()
}

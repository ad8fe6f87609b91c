import test_tabs { BrowserTab, css, role, wait }
import ../commands
import ../page_helpers { draft_line, head_count, loads, open_line, open_panel }
import ../rules/helpers { relief_line }

with test_tabs

test "a line that's picked out by buttons opens, and people ride it" {
  tab = open_panel()
  draft_line(tab, [:orchard, :cathedral, :docks])
  expect tab.texts(css(".route")) == ["Orchard → Cathedral → Docks"]
  tab.click("Open the line")
  expect tab.texts(css(".name")) == ["Orchard", "Cathedral", "Docks"]
  expect tab.count("Passage to Green at Cathedral") == 1
  wait(40s)
  expect loads(tab, "Orchard to Cathedral").sum() > 10
}

test "a relief line's cars fill up" {
  tab = open_panel()
  open_line(tab, relief_line)
  wait(40s)
  expect loads(tab, "Millfield to Union Square").sum() > 10
}

fn status(tab: BrowserTab) -> List<Text> { tab.texts(css("aside [role=status]")) }

test "a place with two lines takes a third, and one with three takes no more" {
  set_time_limit(120s)
  tab = open_panel()
  tab.click("Pause")
  open_line(tab, relief_line)
  other = each("Northgate", "Weavers", "University", "Beacon")
  places = each(["Alder Hill", other], [other, "Alder Hill"])
  draft_line(tab, [:union_square])
  expect status(tab) == ["There's no room for another platform at Union Square."]
  for place in places { tab.click(place) }
  expect tab.texts(css(".route")) == [places.join(" → ")]
  tab.click("Open the line")
  expect tab.texts(css(".name")).join(" → ") == places.join(" → ")
  for color in ["Red", "Violet"] { expect tab.count("Passage to {color} at Alder Hill") == 1 }
}

test "Northgate takes a second line, and then a third" {
  tab = open_panel()
  tab.click("Pause")
  for other in [Place.millfield, :university] {
    draft_line(tab, [:northgate, other])
    expect tab.texts(css(".route")) == ["Northgate → {other.title}"]
    tab.click("Open the line")
  }

  expect tab.texts(role(:tab)) == ["Red", "Blue", "Green", "Violet", "Silver"]
}

test explain {
  :too_many_lines(:docks) => "There's no room for another platform at Docks."
  :no_ground              => "The city is built up, with no ground left for this line's platforms."
}

test "a refusal is explained, and a canceled line isn't built" {
  tab = open_panel()
  draft_line(tab, [:orchard])
  expect tab.is_disabled("Open the line")
  for place in ["Docks", "Cathedral"] { tab.click(place) }
  expect status(tab) == ["That's too sharp a turn at Docks."]
  tab.press("escape")
  expect tab.texts(role(:tab)) == ["Red", "Blue", "Green"]
}

test "a line can't call at a place twice, and going back a place clears the refusal" {
  tab = open_panel()
  tab.click("Pause")
  draft_line(tab, [:foundry, :union_square, :exchange, :cathedral, :foundry])
  expect status(tab) == ["The line already calls at Foundry."]
  expect tab.texts(css(".route")) == ["Foundry → Union Square → Exchange → Cathedral"]
  tab.click("Exchange")
  expect tab.texts(css(".route")) == ["Foundry → Union Square → Exchange"]
  expect status(tab).join("") == ""
}

test "a line that's half drawn isn't lost to the keys for drawing or for undo" {
  tab = open_panel()
  tab.click("Close the Red line")
  draft_line(tab, [:orchard, :docks])
  tab.press(each("d", "ctrl+z"))
  expect tab.texts(css(".route")) == ["Orchard → Docks"]
}

test "no other shortcut or button loses a line that's being drawn, or changes the subway under it" {
  set_time_limit(120s)
  tab = open_panel()
  for color in ["Red", "Blue"] { tab.click("Close the {color} line") }
  tab.click("Undo")
  draft_line(tab, [:orchard, :docks])
  for command in commands.all.filter(it => it.keys != "escape") {
    tab.press(command.keys.replace("mod", "ctrl"))
    expect_draft_kept(tab)
  }

  for label in [
    "Undo", "Redo", "Keep as Before", "Compare", "Help", "Evening", "Pause", "Only loners",
    "Zoom in",
  ] {
    if not tab.is_disabled(label) { tab.click(label) }
    expect_draft_kept(tab)
  }

  tab.click("Open the line")
  expect tab.texts(role(:tab)) == ["Red", "Blue", "Green"]
  expect tab.texts(css(".name")) == ["Orchard", "Docks"] and not tab.is_disabled("Undo")
}

fn expect_draft_kept(tab: BrowserTab) {
  if tab.is_visible("Back to the trains") { tab.press("escape") }
  expect tab.texts(css(".route")) == ["Orchard → Docks"]
}

test "there are five colors to draw with" {
  tab = open_panel()
  for places in [[Place.orchard, :docks], [:beacon, :university]] { open_line(tab, places) }
  expect tab.is_disabled("Draw a line")
}

test "closing every line counts everyone out, and undo brings a line back" {
  tab = open_panel()
  for color in ["Red", "Blue", "Green"] { tab.click("Close the {color} line") }
  wait(1s)
  expect head_count(tab)[1..3] == [0, 0] and head_count(tab)[0] == head_count(tab)[3]
  expect tab.is_visible("The city has no subway. Draw it one.")
  tab.click("Undo")
  expect tab.texts(role(:tab)) == ["Green"]
}

test "closing lines while paused leaves nobody behind, and undo doesn't bring them back" {
  tab = open_panel()
  tab.press("p")
  entered = head_count(tab)[0]
  for color in ["Red", "Blue", "Green"] { tab.click("Close the {color} line") }
  expect head_count(tab) == [entered, 0, 0, entered]
  for _ in 0..3 { tab.click("Undo") }
  expect tab.texts(role(:tab)) == ["Red", "Blue", "Green"]
  expect head_count(tab) == [entered, 0, 0, entered]
}

test "the page stands up to random use" {
  set_time_limit(5m)
  open_panel().run_random_steps(60)
}

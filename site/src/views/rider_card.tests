import test_tabs { BrowserTab, becomes_true, css, wait }
import ../page_helpers { open_panel }

with test_tabs

fn door_costs(tab: BrowserTab) -> List<Int> {
  List.filled_by(10, door => {
    label = tab.attribute(css(".rider ol li:nth-child({door + 1})"), "aria-label")
      else panic("it has one")
    label.cut_last(' ').1?.to_int() else panic("it ends in a number")
  })
}

test "a followed rider's card shows the cheapest door, and goes when they're counted out" {
  set_time_limit(120s)
  tab = open_panel()
  tab.click("Follow a rider")
  costs = door_costs(tab)
  door = 1 + (costs.find(costs.min() else 0) else 0)
  expect tab.texts(css(".chosen")) == ["{door}"]
  expect tab.has_text(css(".doing"), "Walking to door {door} at ")
  expect becomes_true(60s, () => tab.has_text(css(".doing"), "Riding in car {(door + 1) / 2} to "))
  tab.click("Fast")
  expect becomes_true(60s, () => tab.count(css(".rider")) == 0)
}

test "a rider can be let go" {
  tab = open_panel()
  tab.click("Follow a rider")
  tab.click("Stop following")
  expect tab.count(css(".rider")) == 0
}

fn doing(tab: BrowserTab) -> Text { tab.texts(css(".doing")).first() else "counted out" }

// Follows each newcomer to the Red line, until one is riding toward Blue on their way to Foundry.
fn follow_rider_for_foundry(tab: BrowserTab) {
  loop {
    tab.click("Follow a rider")
    if tab.has_text(css(".rider h2"), "going to Foundry") and doing(tab).ends_with("Alder Hill") {
      while doing(tab).ends_with("Alder Hill") { wait(250ms) }
      if doing(tab).starts_with("Riding") { return }
    }

    wait(250ms)
  }
}

// Where the card shows them riding to and changing, and what it says last.
fn rest_of_journey(tab: BrowserTab) -> List<Text> {
  var seen = List<Text>()
  while tab.count(css(".rider")) == 1 {
    stage = doing(tab).cut_text(" in car ").1?.cut(' ').1 else doing(tab)
    if not stage.contains(" door ") and not stage.contains("passage") and seen.last() != stage {
      seen.push(stage)
    }

    wait(250ms)
  }

  seen
}

test "the card stays with a rider whose next line closes, however it goes" {
  set_time_limit(120s)
  tab = open_panel()
  tab.click("Only loners")
  follow_rider_for_foundry(tab)
  tab.click("Pause")
  for label in ["Blue", "Close the Blue line"] { tab.click(label) }
  keys = each("", "ctrl+z ctrl+shift+z", "ctrl+z")
  for key in keys.words() { tab.press(key) }
  tab.click("Play")
  changes: List<Text> = if keys == "ctrl+z" {
    ["Changing to the Blue line at Union Square"]
  } else {
    ["to Exchange", "Changing to the Green line at Exchange"]
  }

  expect rest_of_journey(tab)
    == ["to Union Square"] + changes + ["to Foundry", "Making for the stairs at Foundry"]
}

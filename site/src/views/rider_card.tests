import test_tabs { BrowserTab, becomes_true, css }
import ../page_helpers { open_panel }

with test_tabs

fn door_costs(tab: BrowserTab) -> List<Int> {
  List.filled_by(10, door => {
    label = tab.attribute(css(".rider ol li:nth-child({door + 1})"), "aria-label")
      else panic("it has one")
    label.cut_last(' ').1?.to_int() else panic("it ends in a number")
  })
}

test "a followed rider's card shows the cheapest door, and goes when they're counted out" {
  set_time_limit(120s)
  tab = open_panel()
  tab.click("Follow a rider")
  costs = door_costs(tab)
  door = 1 + (costs.find(costs.min() else 0) else 0)
  expect tab.texts(css(".chosen")) == ["{door}"]
  expect tab.has_text(css(".doing"), "Walking to door {door} at ")
  expect becomes_true(60s, () => tab.has_text(css(".doing"), "Riding in car {(door + 1) / 2} to "))
  tab.click("Fast")
  expect becomes_true(60s, () => tab.count(css(".rider")) == 0)
}

test "a rider can be let go" {
  tab = open_panel()
  tab.click("Follow a rider")
  tab.click("Stop following")
  expect tab.count(css(".rider")) == 0
}

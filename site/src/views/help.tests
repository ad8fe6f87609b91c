import test_tabs { css }
import ../page_helpers { open_panel }

with test_tabs

test "the help opens and closes" {
  tab = open_panel()
  tab.click("Help")
  expect tab.is_visible("Why is one end packed?") and tab.is_visible("Did my move help?")
  expect tab.is_visible("Compare two layouts, or stop")
  expect tab.is_visible("Aren't the cars just too small?")
  tab.click("Back to the trains")
  expect not tab.is_visible("Why is one end packed?")
}

test "the help opens at its top, though it's taller than the window" {
  tab = open_panel()
  tab.resize(1280, 700)
  tab.click("Help")
  expect tab.bounding_box(css("dialog h2:first-child")).y > 0
}

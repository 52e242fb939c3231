import test_tabs { css, open_tab, role }

with test_tabs

test "the first visit draws the example, with a rate on each wire that crosses a boundary" {
  tab = open_tab("/")
  expect tab.count(css(".tile")) == 20 and tab.count(css(".arrow")) == 24
  expect tab.texts(css(".region-label")) == ["Catalog", "Ordering", "Billing"]
  expect tab.texts(css(".rate")) == ["2,400", "1,100", "3,200", "260", "130", "8", "90"]
  expect tab.texts(css(".tile:has(.writers) text")) == ["orders", "2 writers"]
  expect tab.texts(css(".tile:has(.split) .name")) == ["stock", "Inventory"]
  expect tab.texts(css(".region-label:has(.circle)")) == ["Ordering", "Billing"]
}

test "the page fits a phone" {
  tab = open_tab("/")
  tab.resize(360, 740)
  expect not tab.overflows_horizontally(css("html"))
  tools = tab.bounding_box(role(:group, "Tools"))
  expect tools.x >= 0.0 and tools.x + tools.width <= 360.0

  tab.tap("Checkout module")
  expect tab.value("Name") == "Checkout" and not tab.overflows_horizontally(css(".panel-body"))
}

test "no run of random steps breaks the page" {
  set_time_limit(180s)
  tab = open_tab("/")
  tab.run_random_steps(80)
  expect tab.is_visible(css(".scoreboard")) or tab.is_visible(role(:dialog))
}

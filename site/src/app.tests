import test_tabs { css, open_tab, role }
import ./driving { drag_over, figures, paste_wires, pick_from_menu, services, show_order }

with test_tabs

test "the first visit draws the example, with a rate on each wire that crosses a boundary" {
  tab = open_tab("/")
  expect tab.count(css(".tile")) == 20 and tab.count(css(".arrow")) == 24
  expect tab.texts(css(".region-label")) == ["Catalog", "Ordering", "Billing"]
  expect tab.texts(css(".rate")) == ["2,400", "1,100", "3,200", "260", "130", "8", "90"]
  expect tab.texts(css(".tile:has(.writers) text")) == ["orders", "2 writers"]
  expect tab.texts(css(".tile:has(.split) .name")) == ["stock", "Inventory"]
  expect tab.texts(css(".region-label:has(.circle)")) == ["Ordering", "Billing"]
}

test "the first sketch in README.md goes as it says" {
  tab = open_tab("/")
  pick_from_menu(tab, "Start a blank sketch")
  lines = """
    Web calls Checkout 900
    Checkout writes orders 300
    Checkout calls Payments 120
    Payments writes ledger 120
    Payments writes orders 15
    """
  paste_wires(tab, lines)

  // The first loop goes round Checkout and orders, and the second round Payments and ledger.
  for (top, bottom) in [(-15, 150), (-205, -30)] {
    tab.click("Circle")
    drag_over(tab, [(-80, top), (190, top), (190, bottom), (-80, bottom)])
  }

  expect services(tab) == ["Checkout", "Payments"] and figures(tab) == ["1,035", "0", "1", "2"]
  tab.click("Back")
  show_order(tab)
  expect tab.texts(css(".steps .tags")) == ["Payments Checkout", "Monolith"]
  expect tab.texts(css(".steps p")) == [
    "These depend on each other in a circle, so they go together. Cuts 3 wires, 1,035/min.",
    "What's left stays where it is. Depends on Checkout.",
  ]
  expect tab.texts(css(".remedies li span")) == ["Payments writes orders, 15/min, as an event"]

  tab.click("Apply: open the circle at step 1")
  expect figures(tab) == ["1,035", "0", "0", "0"]
  expect tab.texts(css(".steps .tags")) == ["Payments", "Checkout", "Monolith"]
}

test "the page fits a phone" {
  tab = open_tab("/")
  tab.resize(360, 740)
  expect not tab.overflows_horizontally(css("html"))
  tools = tab.bounding_box(role(:group, "Tools"))
  expect tools.x >= 0.0 and tools.x + tools.width <= 360.0

  tab.tap("Checkout module")
  expect tab.value("Name") == "Checkout" and not tab.overflows_horizontally(css(".panel-body"))
}

test "no run of random steps breaks the page" {
  set_time_limit(180s)
  tab = open_tab("/")
  tab.run_random_steps(80)
  expect tab.is_visible(css(".scoreboard")) or tab.is_visible(role(:dialog))
}

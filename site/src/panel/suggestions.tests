import test_tabs { BrowserTab, css, open_tab, role }
import ../driving { figures }

with test_tabs

fn open_moves() -> BrowserTab {
  tab = open_tab("/")
  tab.click(role(:tab, "Moves"))
  tab
}

test "the example's moves say what they would change" {
  tab = open_moves()

  // Moving stock would mend the operation too, but would put Catalog in the circle.
  expect tab.texts(css(".move h3")) == ["Move Inventory", "Move Refunds", "Move Pricing"]
  expect tab.texts(css(".move:nth-child(1) .effects li"))
    == ["Makes 1 operation whole", "135/min less over the network"]
  expect tab.texts(css(".move:nth-child(2) .service-tag")) == ["Billing", "Ordering"]
  expect tab.texts(css(".move:nth-child(2) .effects li")) == [
    "Frees 2 services from a circle",
    "Leaves 1 shared table with one writer",
    "2/min less over the network",
  ]
}

test "applying moves changes the figures as promised, and each can be undone" {
  tab = open_moves()
  tab.click("Apply: move Inventory")
  expect figures(tab) == ["7,053", "0", "1", "2"]
  tab.click("Apply: move Refunds")
  expect figures(tab) == ["7,051", "0", "0", "0"]
  tab.click("Order")
  expect tab.texts(css(".steps .tags")) == ["Billing", "Catalog", "Ordering", "Monolith"]

  tab.click("Undo")
  tab.click("Undo")
  expect figures(tab) == ["7,188", "1", "1", "2"] and tab.is_disabled("Undo")
  tab.click("Redo")
  tab.reload()
  expect figures(tab) == ["7,053", "0", "1", "2"]
}

test "a double click applies one move" {
  tab = open_moves()
  tab.double_click("Apply: move Inventory")
  expect figures(tab) == ["7,053", "0", "1", "2"]
}

test "two tabs share the sketch, and neither can undo the other's work" {
  (first, second) = (open_moves(), open_moves())
  first.click("Apply: move Inventory")
  second.click("Apply: move Refunds")
  expect figures(first) == ["7,051", "0", "0", "0"] and first.is_disabled("Undo")
}

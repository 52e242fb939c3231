import json
import test_tabs { BrowserTab, css, open_tab, role }
import ../driving { figures, open_with, show_order }
import ../rules/samples { add, circle, wire }
import ../rules/sketch { Sketch }

with test_tabs

fn open_moves() -> BrowserTab {
  tab = open_tab("/")
  tab.click(role(:tab, "Moves"))
  tab
}

test "the example's moves say what they would change" {
  tab = open_moves()

  // Moving stock would mend the operation too, but would put Catalog in the circle.
  expect tab.texts(css(".move h3")) == ["Move Inventory", "Move Refunds", "Move Pricing"]
  expect tab.texts(css(".move:nth-child(1) .effects li"))
    == ["Makes 1 operation whole", "135/min less over the network"]
  expect tab.texts(css(".move:nth-child(2) .service-tag")) == ["Billing", "Ordering"]
  expect tab.texts(css(".move:nth-child(2) .effects li")) == [
    "Frees 2 services from a circle",
    "Leaves 1 shared table with one writer",
    "2/min less over the network",
  ]
}

test "applying moves changes the figures as promised, and each can be undone" {
  tab = open_moves()
  tab.click("Apply: move Inventory")
  expect figures(tab) == ["7,053", "0", "1", "2"]
  tab.click("Apply: move Refunds")
  expect figures(tab) == ["7,051", "0", "0", "0"]
  show_order(tab)
  expect tab.texts(css(".steps .tags")) == ["Billing", "Catalog", "Ordering", "Monolith"]

  tab.click("Undo")
  tab.click("Undo")
  expect figures(tab) == ["7,188", "1", "1", "2"] and tab.is_disabled("Undo")
  tab.click("Redo")
  tab.reload()
  expect figures(tab) == ["7,053", "0", "1", "2"]
}

test "a double click applies one move" {
  tab = open_moves()
  tab.double_click("Apply: move Inventory")
  expect figures(tab) == ["7,053", "0", "1", "2"]
}

test "two tabs share the sketch, and neither can undo the other's work" {
  (first, second) = (open_moves(), open_moves())
  first.click("Apply: move Inventory")
  second.click("Apply: move Refunds")
  expect figures(first) == ["7,051", "0", "0", "0"] and first.is_disabled("Undo")
}

// What the page says of the one move that's offered for this box, once all the others are pinned.
fn effects_of_moving(take sketch: Sketch, moving: Int) -> List<Text> {
  for id in sketch.boxes.keys() { sketch.pin(id, id != moving) }
  tab = open_moves()
  tab.store(:local, "sketch", json.encode(sketch))
  tab.texts(css(".effects li"))
}

test "a move that trades one shared table for another says so" {
  var sketch = Sketch()
  ids = ["Cart", "Checkout", "Payments"].map(name => add(edit sketch, name))
  tables = ["carts", "ledger"].map(name => add(edit sketch, name, kind: :table))
  _ = circle(edit sketch, "Ordering", ids[..2])
  _ = circle(edit sketch, "Billing", ids[2..])
  for (writer, written) in [(0, 0), (1, 0), (1, 1), (2, 1)] {
    wire(edit sketch, ids[writer], :write, tables[written], 10)
  }

  wire(edit sketch, ids[1], :call, ids[2], 500)
  expect effects_of_moving(sketch, ids[1]) == [
    "Leaves 1 shared table with one writer",
    "Adds a writer to carts",
    "500/min less over the network",
  ]
}

test "a move that trades one circle for another says so" {
  var sketch = Sketch()
  ids = ["Web", "Cart", "Checkout", "Payments"].map(name => add(edit sketch, name))
  _ = circle(edit sketch, "Ordering", ids[1..3])
  _ = circle(edit sketch, "Billing", ids[3..])
  for (from, to, rate) in [(0, 2, 10), (2, 0, 10), (2, 3, 500)] {
    wire(edit sketch, ids[from], :call, ids[to], rate)
  }

  expect effects_of_moving(sketch, ids[2]) == [
    "Frees 1 service from a circle",
    "Puts Billing and the monolith in one circle",
    "500/min less over the network",
  ]
}

test "a table is offered to the monolith if that makes an operation whole, and otherwise isn't" {
  var sketch = Sketch()
  (checkout, pay) = (add(edit sketch, "Checkout"), add(edit sketch, "Pay"))
  (ledger, orders) =
    (add(edit sketch, "ledger", kind: :table), add(edit sketch, "orders", kind: :table))
  _ = circle(edit sketch, "Billing", [pay, ledger, orders])
  sketch.pin(checkout, true)
  wire(edit sketch, checkout, :write, orders, 50)
  wire(edit sketch, pay, :write, ledger, 20)
  tab = open_with(sketch)
  tab.click(role(:tab, "Moves"))
  expect tab.count(css(".move")) == 0 and tab.has_text(role(:tabpanel), "No single move would help")

  _ = sketch.add_operation("Place an order", [checkout, orders])
  tab.store(:local, "sketch", json.encode(sketch))
  expect tab.texts(css(".move h3")) == ["Move orders"]
  expect tab.texts(css(".move .service-tag")) == ["Billing", "Monolith"]
  expect tab.texts(css(".effects li"))
    == ["Makes 1 operation whole", "50/min less over the network"]

  // The monolith has no boundary to preview.
  tab.hover(css(".move"))
  expect tab.texts(css(".ghost-box text")) == ["orders"] and tab.count(css(".trail.loop")) == 0
  tab.click("Apply: move orders")
  expect figures(tab) == ["0", "0", "0", "0"]
}

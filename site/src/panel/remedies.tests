import json
import test_tabs { BrowserTab, css, role, wait }
import ../driving { downloaded_plan, figures, listed_under, open_with, show_order, stored }
import ../example
import ../rules/samples { add, circle, plan_wire, wire }
import ../rules/sketch { Sketch }

with test_tabs

fn open_order(sketch: Sketch) -> BrowserTab {
  tab = open_with(sketch)
  show_order(tab)
  tab
}

fn suggested(tab: BrowserTab) -> List<Text> { tab.texts(css(".remedies li span")) }
fn promise(tab: BrowserTab) -> Text { tab.texts(css(".remedies small")).join("") }
fn steps(tab: BrowserTab) -> List<Text> { tab.texts(css(".steps .tags")) }

test "the example's circle is opened by one event, as the suggestion says, in one step" {
  tab = open_order(example.shop())
  event: List<Text> = ["Refunds writes orders, 8/min, as an event"]
  expect suggested(tab) == event and tab.count(css(".fixed")) == 0
  expect promise(tab)
    == "That would leave 7,188/min over the network, 1 split operation, 0 shared tables and 0 services in a circle."

  tab.click("Apply: open the circle at step 2")
  expect figures(tab) == ["7,188", "1", "0", "0"] and suggested(tab).is_empty()
  expect steps(tab) == ["Billing", "Catalog", "Ordering", "Monolith"]
  expect tab.texts(css(".steps > :first-child .work li")) == event
  expect listed_under(downloaded_plan(tab), 1, "To do before this step") == event

  tab.click(role(:tab, "Moves"))
  expect tab.texts(css(".move:last-child h3")) == ["Move Refunds"]
  expect tab.texts(css(".move:last-child .service-tag")) == ["Billing", "Ordering"]
  expect tab.texts(css(".move:last-child .effects li")) == ["2/min less over the network"]
  tab.click("Undo")
  expect stored(tab) == example.shop() and tab.is_disabled("Undo")
}

test "keeping a wire direct brings a new suggestion, until only fixed wires are left" {
  tab = open_order(example.shop())
  tab.click("Keep direct: Refunds writes orders")
  expect suggested(tab) == ["Checkout calls Payments, 130/min, as an event"]
  expect promise(tab).ends_with("1 shared table and 0 services in a circle.")

  wait(1s)
  tab.click("Keep direct: Checkout calls Payments")
  expect tab.count(css(".remedies")) == 0 and steps(tab).has("Billing Ordering")
  expect tab.texts(css(".fixed li"))
    == ["Checkout calls Payments: kept direct", "Refunds writes orders: kept direct"]
  tab.press("ctrl+z")
  expect suggested(tab).size == 1
}

test "a fixed wire is named with each of its reasons" {
  var sketch = example.shop()
  plan_wire(edit sketch, "Refunds writes orders", :keep_direct)
  _ = sketch.add_operation("Refund", [17, 13])
  for name in ["Pay", "Retry"] { _ = sketch.add_operation(name, [11, 15]) }
  expect open_order(sketch).texts(css(".fixed li")) == [
    "Checkout calls Payments: both ends are in “Pay” and “Retry”",
    "Refunds writes orders: kept direct, and both ends are in “Refund”",
  ]
}

test "a service leaves a circle, though fixed wires keep two others in it" {
  var sketch = Sketch()
  ids = ["Cart", "Pay", "Search"].map(name => add(edit sketch, name))
  for at, name in ["Ordering", "Billing", "Catalog"] { _ = circle(edit sketch, name, [ids[at]]) }
  for (from, to, rate) in [(0, 1, 10), (1, 0, 5), (1, 2, 7), (2, 0, 3)] {
    wire(edit sketch, ids[from], :call, ids[to], rate)
  }

  tab = open_order(sketch)
  expect suggested(tab) == ["Cart calls Pay, 10/min, as an event"]
  tab.click("Apply: open the circle at step 1")
  expect steps(tab) == ["Ordering", "Catalog", "Billing"]
  tab.click("Undo")

  tab.click("Keep direct: Cart calls Pay")
  last: Text = "Search calls Cart, 3/min, as an event"
  expect suggested(tab) == ["Pay calls Cart, 5/min, as an event", last]
  wait(1s)
  tab.click("Keep direct: Pay calls Cart")
  expect suggested(tab) == [last] and promise(tab).ends_with("2 services in a circle.")
  expect tab.texts(css(".fixed li"))
    == ["Cart calls Pay: kept direct", "Pay calls Cart: kept direct"]

  tab.click("Apply: open the circle at step 1")
  expect steps(tab) == ["Catalog", "Ordering Billing"]
  expect tab.texts(css(".steps > :first-child .work li")) == [last]
}

// Each service has one module, which calls the next.
fn rings(count: Int, size: Int) -> Sketch {
  var sketch = Sketch()
  for _ in 0..count {
    ids = List.filled_by(size, _ => add(edit sketch, "B{sketch.boxes.size}"))
    for at, id in ids {
      _ = circle(edit sketch, "S{id}", [id])
      wire(edit sketch, id, :call, ids[(at + 1) % size], 10)
    }
  }

  sketch
}

test "a circle of over ten services is opened too, by a set that may not be the smallest" {
  size = each(10, 11, 40)
  tab = open_order(rings(1, size))
  expect suggested(tab).size == 1
  expect promise(tab).contains("may not be the smallest") == (size > 10)
  tab.click("Apply: open the circle at step 1")
  expect steps(tab).size == size
}

test "a double click applies one suggestion, or keeps one wire direct" {
  tab = open_order(rings(2, 2))
  tab.double_click(css(".steps > :first-child .remedies {each("header", "li")} button"))
  expect stored(tab).wires.count(it => it.plan != :direct) == 1
}

test "a suggestion isn't applied over what another tab has since saved" {
  tab = open_order(example.shop())
  var theirs = example.shop()
  plan_wire(edit theirs, "Refunds writes orders", :keep_direct)
  tab.store(:local, "sketch", json.encode(theirs), is_heard: false)
  tab.click("Apply: open the circle at step 2")
  expect stored(tab) == theirs and tab.has_text(css(".toast"), "Another tab had changed")
}

import json
import test_tabs { BrowserTab, css, open_tab, role }
import ../driving { figures, offers, open_with, paste_wires, show_order, stored }
import ../example
import ../rules/samples { add, circle, plan_wire, wire }
import ../rules/sketch { Rate, Sketch, WirePlan }

with test_tabs

// The box is given by its label on the canvas, as in "Cart module".
fn merge_into(tab: BrowserTab, box: Str, name: Str) {
  tab.press_in(box, "enter")
  tab.type("Merge into", name)
  tab.click(css("[role=option]", text: name))
}

fn members_of(sketch: Sketch, name: Str) -> List<Text> {
  operation = sketch.operations.values().first_where(it => it.name == name)
  (operation else panic("there's no such operation")).members.map(id => sketch.box_name(id))
}

fn mailers_in_comms(to_mail: Rate = 10, to_mailer: Rate = 5) -> Sketch {
  var sketch = samples.two_mailers(to_mail, to_mailer)
  _ = circle(edit sketch, "Comms", [2, 3])
  sketch
}

test "a box is offered every other of its kind, and they're found by name" {
  tab = open_tab("/")
  tab.press_in("Refunds module", "enter")
  tab.press_in("Merge into", "down")
  expect offers(tab).join(" ")
    == "Accounts Cart Checkout Emails Inventory Listings Payments Pricing Search Shipping Storefront"
  tab.type("Merge into", " PAY")
  expect offers(tab) == ["Payments"]
  tab.type("Merge into", each("Refunds", "ledger"))
  expect tab.is_visible("There's no such box to merge it into.")
  tab.press("enter")
  expect tab.is_disabled("Undo")
}

test "a merge drops the calls between the two, passes on the other wires, and is one step" {
  tab = open_tab("/")
  merge_into(tab, "Refunds module", "Payments")
  expect tab.is_visible("Merged Refunds into Payments.") and tab.count(css(".toast")) == 1
  expect tab.texts(css(".wires span")) == [
    "Checkout calls Payments",
    "Payments writes payments",
    "Payments writes ledger",
    "Payments writes orders",
  ]
  expect tab.value("Rate at which Payments writes orders") == "8"
  expect tab.count(css(".tile")) == 19 and stored(tab).wires.size == 23
  expect figures(tab) == ["7,188", "1", "1", "2"]

  tab.click("Undo")
  expect tab.stored(:local, "sketch") == json.encode(example.shop()) and tab.is_disabled("Undo")
}

test "twin wires are added up, the merge outlasts a reload, and the old name is forgotten" {
  tab = open_tab("/")
  paste_wires(tab, "PricingService reads products 800\nCart calls PricingService 50")
  expect figures(tab) == ["8,038", "1", "1", "3"]
  merge_into(tab, "PricingService module", "Pricing")
  expect tab.value("Name") == "Pricing" and stored(tab).boxes == example.shop().boxes
  expect tab.value("Rate at which Pricing reads products") == "4,000"
  expect tab.value("Rate at which Cart calls Pricing") == "750"
  expect figures(tab) == ["7,988", "1", "1", "2"]

  tab.reload()
  expect figures(tab) == ["7,988", "1", "1", "2"]
  paste_wires(tab, "Cart calls PricingService 50")
  expect tab.is_visible("PricingService module")
}

test "a merge can make an operation whole, and a read and a write stay two wires" {
  tab = open_tab("/")
  merge_into(tab, "Inventory module", "Listings")
  expect members_of(stored(tab), "Reserve stock") == ["Listings", "stock"]
  expect tab.value("Rate at which Listings reads stock") == "600"
  expect tab.value("Rate at which Listings writes stock") == "260"
  expect tab.value("Rate at which Checkout calls Listings") == "125"
  expect figures(tab) == ["7,053", "0", "1", "2"]
}

test "two events stay an event, and plans that differ are made direct or kept direct" {
  (other, merged) = each(
    (WirePlan.decoupled, "decoupled"),
    (WirePlan.direct, "direct"),
    (WirePlan.keep_direct, "keep_direct"),
  )
  var sketch = mailers_in_comms()
  sketch.set_plan(sketch.wires.map(it => it.route), :decoupled)
  plan_wire(edit sketch, each("Web calls Mail", "Web calls Mailer"), other)
  tab = open_with(sketch)
  merge_into(tab, "Mailer module", "Mail")
  expect tab.value("Rate at which Web calls Mail") == "15"
  expect tab.value("Plan for Web calls Mail") == merged

  tab.click("Back")
  show_order(tab)
  step = css(".steps > li:first-child")
  expect tab.has_text(step, "Comms")
  expect tab.has_text(step, "Web calls Mail, 15/min, as an event") == (other == :decoupled)
}

test "a table can be merged into one that a card hides, and its emptied service goes" {
  var sketch = Sketch()
  (cart, pay) = (add(edit sketch, "Cart"), add(edit sketch, "Pay"))
  tables = ["orders", "tbl_orders"].map(name => add(edit sketch, name, kind: :table))
  sketch.collapse(circle(edit sketch, "Ordering", [cart, tables[0]]), true)
  _ = (circle(edit sketch, "Billing", [pay]), circle(edit sketch, "Legacy", [tables[1]]))
  wire(edit sketch, cart, :write, tables[0], 100)
  wire(edit sketch, pay, :write, tables[1], 8)
  tab = open_with(sketch)
  merge_into(tab, "tbl_orders table", "orders")
  expect tab.value("Name") == "orders" and figures(tab) == ["8", "0", "1", "0"]
  expect stored(tab).services.values().map(it => it.name) == ["Ordering", "Billing"]
  expect tab.texts(css(".service-card text")) == ["Ordering", "8/min in", "0/min out"]

  tab.click("Back")
  expect tab.texts(css("#shared li")) == ["orders Written by Ordering and Billing 2 writers"]
}

test "a pinned box can be merged only within its service, and passes on its pin" {
  tab = open_tab("/")
  merge_into(tab, "ledger table", "orders")
  expect tab.is_visible("ledger can't be merged into orders, since ledger is pinned to Billing.")
  expect tab.is_disabled("Undo") and tab.value("Name") == "ledger"

  merge_into(tab, "ledger table", "payments")
  expect tab.value("Name") == "payments" and tab.is_checked("Pin it to this service")
  expect tab.value("Rate at which Payments writes payments") == "380"
  expect members_of(stored(tab), "Take a payment") == ["Payments", "payments"]
}

test "rates may add up to a billion" {
  tab = open_with(mailers_in_comms(600_000_000, 400_000_000))
  merge_into(tab, "Mailer module", "Mail")
  expect tab.texts(css(".wires span")) == ["Web calls Mail"]
  expect tab.value("Rate at which Web calls Mail") == "1,000,000,000"
}

test "a merge whose rates would add up to more is refused, and the notice names the wire" {
  sketch = mailers_in_comms(600_000_000, 400_000_001)
  tab = open_with(sketch)
  merge_into(tab, "Mailer module", "Mail")
  expect tab.is_visible(
    "Mailer can't be merged into Mail, since Web calls Mail would pass 1,000,000,000/min."
  )
  expect stored(tab) == sketch and tab.is_disabled("Undo") and tab.count(css(".toast")) == 1
}

test "a notice names the event that a merge has tied, and not one that it dropped" {
  var sketch = mailers_in_comms()
  desk = add(edit sketch, "Desk")
  wire(edit sketch, desk, :call, 3, 7)
  wire(edit sketch, 3, :call, 2, 1)
  _ = sketch.add_operation("Reply", [desk, 2])
  sketch.set_plan(sketch.wires.map(it => it.route), :decoupled)
  tab = open_with(sketch)
  merge_into(tab, "Mailer module", "Mail")
  expect tab.is_visible("Merged Mailer into Mail.")
  expect tab.is_visible(
    "Desk calls Mail is direct again, since a transaction can't wait for an event or a copy."
  )
  expect stored(tab).wires.map(it => it.plan) == [:decoupled, :direct]
  tab.click("Undo")
  expect stored(tab) == sketch
}

test "Enter takes the box whose whole name was typed, and the keyboard can undo it" {
  var sketch = mailers_in_comms()
  _ = add(edit sketch, "Bulk mail")
  tab = open_with(sketch)
  tab.press_in("Mailer module", "enter")
  tab.type("Merge into", "mail")
  expect offers(tab) == ["Mail", "Bulk mail"]
  tab.press("enter")
  expect tab.value("Name") == "Mail" and tab.is_focused(css("#inspector"))
  tab.press("ctrl+z")
  expect stored(tab) == sketch
}

test "a merge is made to the newest sketch, unless another tab has removed one of the two" {
  tab = open_with(mailers_in_comms())
  var theirs = mailers_in_comms()
  removed = each(1, 2, 3)
  theirs.remove_box(removed)
  tab.store(:local, "sketch", json.encode(theirs), is_heard: false)
  merge_into(tab, "Mailer module", "Mail")
  if removed == 1 {
    expect stored(tab).boxes.keys() == [2]
    tab.click("Undo")
  } else {
    expect tab.is_visible("Another tab had changed the sketch, so that wasn't done.")
  }

  expect stored(tab) == theirs and tab.count(css(".toast")) == 1
}

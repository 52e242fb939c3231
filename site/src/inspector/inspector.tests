import test_tabs { BrowserTab, css, open_tab, role }
import ../driving { figures, open_with, services, stored }
import ../rules/samples
import ../rules/sketch { monolith }

with test_tabs

test "a collapsed service shows the totals of its members' crossing wires" {
  tab = open_tab("/")
  tab.press_in("Ordering service", "enter")
  tab.click("Collapse it into one box")

  // In come 1,100 + 90 + 8, and out go 3,200 + 260 + 130.
  expect tab.texts(css(".service-card text")) == ["Ordering", "1,198/min in", "3,590/min out"]
  expect tab.count(css(".tile")) == 14 and figures(tab) == ["7,188", "1", "1", "2"]

  tab.press_in("Catalog service", "enter")
  tab.click("Collapse it into one box")
  expect tab.texts(css(".rate")) == ["2,400", "1,100", "3,460", "130", "8", "90"]
}

test "a double click collapses a service, and another opens it" {
  tab = open_tab("/")
  tab.double_click("Billing service")
  expect tab.texts(css(".service-card text")) == ["Billing", "130/min in", "8/min out"]
  tab.double_click("Billing service")
  expect services(tab) == ["Catalog", "Ordering", "Billing"]
}

test "a service lists only what its own boundary cuts, and removing it keeps its boxes" {
  tab = open_tab("/")
  tab.press_in("Catalog service", "enter")
  expect tab.texts(css("#crossing strong")) == ["3,200/min", "2,400/min", "260/min"]
  expect tab.texts(css("#operations .badge")) == ["Split"]
  expect tab.count(css("#shared li")) == 0 and tab.count(css("#circles li")) == 0

  tab.click("Remove boundary")
  expect figures(tab) == ["4,788", "1", "1", "3"] and tab.count(css(".tile")) == 20
  expect tab.is_visible(role(:tab, "Cuts"))
}

fn remove_billing(tab: BrowserTab, way: Str) {
  tab.press_in("Billing service", "enter")
  if way == "Remove boundary" { tab.click(way) } else { tab.press(way) }
}

test "a pin stops its boundary from being removed, by the button or the keyboard" {
  var sketch = Sketch()
  ids = [samples.add(edit sketch, "Pay"), samples.add(edit sketch, "ledger", kind: :table)]
  _ = samples.circle(edit sketch, "Billing", ids)
  sketch.pin(ids[0], true)
  (tab, way) = (open_with(sketch), each("Remove boundary", "delete", "backspace"))
  remove_billing(tab, way)
  expect tab.is_visible("Unpin Pay to remove this boundary.")
  expect stored(tab) == sketch and tab.is_disabled("Undo")

  tab.press_in("Pay module", "enter")
  tab.click("Pin it to this service")
  remove_billing(tab, way)
  expect stored(tab).members(monolith) == ids and services(tab).is_empty()
}

test "the notice names each pinned box in the boundary, and a pinned box can be deleted" {
  tab = open_tab("/")
  for name in ["Refunds module", "Cart module"] {
    tab.press_in(name, "enter")
    tab.press("p")
  }

  remove_billing(tab, "Remove boundary")
  expect tab.is_visible("Unpin ledger and Refunds to remove this boundary.")
  tab.press_in("ledger table", "enter")
  tab.click("Delete")
  expect tab.count(css(".tile")) == 19 and not tab.is_visible("ledger table")
}

test "a name is kept as it's typed, as one step, unless it's taken, blank or too long" {
  tab = open_tab("/")
  tab.press_in("Cart module", "enter")
  for (name, problem) in [
    ("search", "That name is taken."),
    ("x".repeat(121), "That name is too long."),
  ] {
    tab.type("Name", name)
    expect tab.is_visible(problem) and tab.is_visible("Cart module")
  }

  tab.type("Name", " ")
  expect tab.is_visible("Cart module")
  tab.type("Name", " Basket ")
  tab.click("Back")
  expect tab.is_visible("Basket module")
  tab.click("Undo")
  expect tab.is_visible("Cart module") and tab.is_disabled("Undo")
}

test "a service can't take the monolith's name" {
  tab = open_tab("/")
  tab.press_in("Billing service", "enter")
  tab.type("Name", "monolith")
  expect tab.is_visible("That name is taken.")
  tab.press("enter")
  expect tab.value("Name") == "Billing" and services(tab) == ["Catalog", "Ordering", "Billing"]
}

test "a pinned box can't change service, and gets no suggestion" {
  tab = open_tab("/")
  tab.press_in("stock table", "enter")
  tab.type("Service", "Ordering")
  expect figures(tab) == ["7,528", "0", "1", "3"]
  tab.click("Undo")

  tab.press_in("Pricing module", "enter")
  tab.click("Pin it to this service")
  expect tab.is_disabled("Service") and tab.is_disabled("Circle it alone")
  tab.click("Back")
  tab.click(role(:tab, "Moves"))
  expect tab.texts(css(".move h3")) == ["Move Inventory", "Move Refunds"]
}

test "a box can be circled alone, and deleting it takes its service and its wires" {
  tab = open_tab("/")
  tab.press_in("Emails module", "enter")
  tab.click("Circle it alone")
  expect figures(tab)[0] == "7,233" and tab.value("Name") == "Emails"
  tab.press_in("Emails module", "enter")
  tab.click("Delete")
  expect figures(tab)[0] == "7,188" and services(tab) == ["Catalog", "Ordering", "Billing"]
}

test "a new module asks for its name, and is drawn in the monolith" {
  tab = open_tab("/")
  tab.click("Add a module")
  expect tab.is_focused("Name") and tab.is_visible("New module module")
  tab.type("Name", "Reviews")
  expect tab.is_visible("Reviews module") and tab.count(css(".tile:not(.tinted)")) == 7
}

test "an operation can be started from a box, and says whether it's split" {
  tab = open_tab("/")
  tab.press_in("Shipping module", "enter")
  tab.click("Start an operation")
  tab.type("Name", "Ship")
  tab.type("Boxes", "shipm")
  tab.click(role(:option, "shipments"))
  expect tab.is_visible("This is all inside the monolith. No suggested move will split it.")
  tab.type("Boxes", "ord")
  tab.click(role(:option, "orders"))
  expect tab.is_visible(
    "This is split across the monolith and Ordering, so one transaction can't cover it."
  )
  expect figures(tab)[1] == "2"
}

test "a row of the cuts opens what it's about" {
  tab = open_tab("/")
  tab.click(css("#operations button", showing: "Reserve stock"))
  expect tab.value("Name") == "Reserve stock"
  tab.click("Delete")
  expect figures(tab)[1] == "0"
}

test "a service's boxes can be picked by name, unless they're pinned" {
  tab = open_tab("/")
  tab.press_in("Catalog service", "enter")
  tab.type("Boxes", "pric")
  tab.click(role(:option, "Pricing"))
  expect figures(tab)[0] == "4,688"
  tab.type("Boxes", "ledg")
  tab.click(role(:option, "ledger"))
  expect tab.is_visible("A pin kept ledger from moving.") and figures(tab)[0] == "4,688"
}

test "a box that's taken off a service's list goes back to the monolith" {
  tab = open_tab("/")
  tab.press_in("Billing service", "enter")
  tab.click(css(".chip:has([aria-label*=Refunds]) .chip-remove"))

  // Refunds now calls Payments over the network, and its write of orders is the monolith's.
  expect figures(tab) == ["7,194", "1", "1", "0"]
}

test "a box can be found by typing its name, in any language" {
  (name, typed) = each(
    ("Straße", "Straße"),
    ("Πελάτες", "Πελάτες"),
    ("ΑΠΟΣΤΟΛΗ", "ΑΠΟΣ"),
    ("Re\u{301}sume\u{301}s", "Résumés"),
    ("Gift  cards", "Gift cards"),
  )
  tab = open_tab("/")
  tab.press_in("Emails module", "enter")
  tab.type("Name", name)

  tab.press_in("Cart module", "enter")
  tab.type("Add a wire", "Cart calls {typed}")
  expect tab.count(css("[role=option]")) == 2  // A call either way.

  tab.press_in("Catalog service", "enter")
  tab.type("Boxes", typed)
  expect tab.count(css("[role=option]")) == 1
}

import test_tabs { css, open_tab, role }
import ../driving { choose_plan, drag_over, figures, open_with, stored }
import ../editing/rate_text
import ../rules/samples { add, circle, wire }
import ../rules/sketch { Sketch }

with test_tabs

test "a rate counts as it's typed, and a mistake leaves the old one" {
  tab = open_tab("/")
  tab.press_in("Pricing module", "enter")
  expect tab.texts(css(".wires span")) == ["Cart calls Pricing", "Pricing reads products"]

  tab.type("Rate at which Pricing reads products", "12x")
  expect tab.is_visible(rate_text.advice) and figures(tab)[0] == "7,188"
  tab.type("Rate at which Pricing reads products", "1,200")
  expect figures(tab)[0] == "5,188"
  tab.click("Remove the wire: Pricing reads products")
  expect figures(tab)[0] == "3,988"
}

test "a wire can be added from the keyboard" {
  tab = open_tab("/")
  tab.press_in("Emails module", "enter")
  tab.type("Add a wire", "writes ledg")
  tab.press("enter")
  expect tab.texts(css(".wires span")) == ["Shipping calls Emails", "Emails writes ledger"]
  expect figures(tab) == ["7,288", "1", "2", "2"]
}

test "a wire that has just been drawn asks for its rate, and can become a read" {
  tab = open_tab("/")
  tab.click("Wire")
  drag_over(tab, [(820, 690), (1040, 440)])
  expect tab.is_focused("Rate at which Emails writes ledger")
  tab.press("7")
  expect figures(tab) == ["7,195", "1", "2", "2"]
  tab.click("Make it a read")
  expect figures(tab) == ["7,195", "1", "1", "2"]
}

test "a collapsed service's arrow lists the wires that it adds up" {
  tab = open_tab("/")
  for name in ["Catalog service", "Ordering service"] {
    tab.press_in(name, "enter")
    tab.click("Collapse it into one box")
  }

  tab.click(css(".rate", text: "3,460"))
  expect tab.texts(css("#arrow-total")) == ["Ordering → Catalog 3,460/min, over the network"]
  expect tab.texts(css(".wires span")) == ["Pricing reads products", "Inventory writes stock"]
}

test "a row of the cuts opens the whole arrow between two cards, and Delete takes all its wires" {
  tab = open_tab("/")
  for name in ["Catalog service", "Ordering service"] {
    tab.press_in(name, "enter")
    tab.click("Collapse it into one box")
  }

  tab.click("Back")
  tab.click(css("#crossing button", showing: "Pricing reads products"))
  expect tab.texts(css("#arrow-total")) == ["Ordering → Catalog 3,460/min, over the network"]
  expect tab.texts(css(".wires span")) == ["Pricing reads products", "Inventory writes stock"]
  tab.click("Delete")
  expect figures(tab) == ["3,728", "1", "1", "2"]
  tab.click("Undo")
  expect figures(tab) == ["7,188", "1", "1", "2"]
}

test "a read that's made a write keeps its rate, and gives the table another writer" {
  tab = open_tab("/")
  tab.click(css("#crossing button", showing: "Shipping reads orders"))
  tab.click("Make it a write")
  tab.click("Back")
  expect tab.texts(css("#crossing li")).has("Shipping writes orders Monolith → Ordering 90/min")
  expect tab.texts(css("#shared li"))
    == ["orders Written by Ordering, Billing and the monolith 3 writers"]
  expect figures(tab) == ["7,188", "1", "1", "2"]
}

test "a plan is chosen beside the rate, is one step, and outlasts a reload" {
  tab = open_tab("/")
  tab.press_in("Refunds module", "enter")
  expect tab.value("Plan for Refunds writes orders") == "direct"
  expect tab.texts(css(".wires li:last-child option")) == ["Direct", "Event", "Keep direct"]
  tab.type("Plan for Refunds writes orders", "Keep direct")
  expect figures(tab) == ["7,188", "1", "1", "2"]
  tab.type("Plan for Refunds writes orders", "Event")
  expect figures(tab) == ["7,188", "1", "0", "0"]

  tab.click("Undo")
  expect tab.value("Plan for Refunds writes orders") == "keep_direct"
  tab.click("Redo")
  tab.reload()
  expect figures(tab) == ["7,188", "1", "0", "0"]
}

test "an event that's made a read is a copy" {
  tab = open_tab("/")
  tab.click(css(".rate", text: "8"))
  tab.type("Plan for Refunds writes orders", "Event")
  tab.click("Make it a read")
  expect tab.value("Plan for Refunds reads orders") == "decoupled"
  expect tab.texts(css(".wires option")) == ["Direct", "Copy", "Keep direct"]
}

test "an event counts as a write by the table's own service, and is still traffic" {
  var sketch = Sketch()
  ids = ["Cart", "Pay", "Desk"].map(name => add(edit sketch, name))
  orders = add(edit sketch, "orders", kind: :table)
  sketch.collapse(circle(edit sketch, "Ordering", [ids[0], orders]), true)
  _ = circle(edit sketch, "Billing", [ids[1]])
  _ = circle(edit sketch, "Support", [ids[2]])
  wire(edit sketch, ids[1], :write, orders, 8)
  wire(edit sketch, ids[2], :write, orders, 2)
  tab = open_with(sketch)
  choose_plan(tab, "Pay writes orders", "Event")
  expect tab.texts(css("#shared li")) == ["orders Written by Ordering and Support 2 writers"]

  choose_plan(tab, "Desk writes orders", "Event")
  expect figures(tab) == ["10", "0", "0", "0"] and tab.count(css("#shared li")) == 0
  expect tab.texts(css(".service-card text")) == ["Ordering", "10/min in", "0/min out"]
}

test "a wire inside an operation can't be an event, and the page names the operation" {
  tab = open_tab("/")
  tab.press_in("Inventory module", "enter")
  expect tab.texts(css(".wires li:has(option:disabled) span")) == ["Inventory writes stock"]
  expect tab.texts(css(".wires option:disabled")) == ["Event"]
  expect tab.texts(css(".wires small"))
    == ["It can't be an event, since both ends are in “Reserve stock”."]
}

test "tying both ends of a copy makes it direct, with a notice, in one step" {
  tab = open_tab("/")
  choose_plan(tab, "Pricing reads products", "Copy")
  is_drawn = each(true, false)
  if not is_drawn {
    tab.press_in("Pricing module", "enter")
    tab.click("Start an operation")
  }

  before = stored(tab)
  expect before.wires.count(it => it.plan == :decoupled) == 1 and tab.count(css(".toast")) == 0
  if is_drawn {
    tab.click("Tie")
    drag_over(tab, [(110, 370), (520, 310), (520, 400), (110, 440)])
  } else {
    tab.type("Boxes", "products")
    tab.click(role(:option, "products"))
  }

  after = stored(tab)
  expect after.operations[27].members.map(id => after.box_name(id)).sorted()
    == ["Pricing", "products"]
  expect after.wires.all(it => it.plan == :direct)
  expect tab.has_text(css(".toast"), "Pricing reads products is direct again")
  tab.click("Undo")
  expect stored(tab) == before
}

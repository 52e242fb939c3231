// The fields that find a wire or a box, and what Enter does in them.
import test_tabs { BrowserTab, css, open_tab }
import ../driving { figures, open_with, pick_from_menu, stored }
import ../example
import ../exchange/wire_text
import ../rules/sketch { Sketch }
import ../words

with test_tabs

fn offers(tab: BrowserTab) -> List<Text> { tab.texts(css("[role=option]")) }

fn enter(tab: BrowserTab, field: Str, text: Str) {
  tab.type(field, text)
  tab.press("enter")
}

fn new_wires(before: Sketch, after: Sketch) -> List<Text> {
  after.wires.filter(it => not before.wires.has(it)).map(it => words.route_text(after, it.route))
}

fn pasted(lines: Str) -> Sketch {
  var sketch = Sketch()
  wire_text.add_to(edit sketch, wire_text.read(lines))
  sketch
}

test "Enter adds the wire that was typed, and not one that has the same words" {
  (typed, added, traffic) = each(
    ("Payments reads payments", "Payments reads payments", "7,188"),
    ("Emails calls Payments", "Emails calls Payments", "7,288"),
    ("Emails calls Pay", "Emails calls Payments", "7,288"),
  )
  tab = open_tab("/")
  tab.press_in("Payments module", "enter")
  enter(tab, "Add a wire", typed)
  expect new_wires(example.shop(), stored(tab)) == [added]
  expect figures(tab) == [traffic, "1", "1", "2"]
}

test "Enter changes nothing if the wire is there already, and the list says so" {
  tab = open_tab("/")
  tab.press_in("Payments module", "enter")
  enter(tab, "Add a wire", "Payments writes payments")
  expect tab.is_disabled("Undo")
  expect offers(tab)[0] == "Payments writes payments (there already)"
}

test "a wire that's typed in full is listed first, however many others have its words" {
  lines = List.filled_by(30, at => "Mod{at + 1} writes tab{at + 1} 1") + ["Orders reads orders 5"]
  sketch = pasted(lines.join("\n"))
  tab = open_with(sketch)
  tab.press_in(each("Orders module", "orders table"), "enter")
  tab.type("Add a wire", "Orders writes orders")
  expect offers(tab)[0] == "Orders writes orders"
  tab.press("enter")
  expect new_wires(sketch, stored(tab)) == ["Orders writes orders"]
}

test "of a module and a table with one name, Boxes takes the one in the case that was typed" {
  tab = open_tab("/")
  tab.press_in("Catalog service", "enter")
  enter(tab, "Boxes", "Payments")
  after = stored(tab)
  expect [15, 14].map(id => after.service_name(after.home(id))) == ["Catalog", "Billing"]
  expect figures(tab) == ["7,574", "2", "1", "3"]
}

test "with nothing typed, Enter takes only a row that has been moved to" {
  (subject, field) = each(
    ("Pricing module", "Merge into"),
    ("Pricing module", "Add a wire"),
    ("Catalog service", "Boxes"),
  )
  tab = open_tab("/")
  tab.press_in(subject, "enter")
  tab.click(field)
  for text in each([], [" "], ["s", ""]) { tab.type(field, text) }
  tab.press("enter")
  expect tab.is_disabled("Undo")

  tab.press("down")
  tab.press("enter")
  expect not tab.is_disabled("Undo")
}

test "the list of all wires puts first the one that was typed" {
  tab = open_tab("/")
  pick_from_menu(tab, "List all wires…")
  tab.type(css("dialog input[type=search]"), "Payments writes payments")
  expect tab.texts(css("tbody tr")) == [
    "Payments writes payments Inside Billing direct 130",
    "Payments writes ledger Inside Billing direct 250",
  ]
}

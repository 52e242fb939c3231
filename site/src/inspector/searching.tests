// The fields that find a wire or a box, and what Enter does in them.
import random
import test_tabs { BrowserTab, css, open_tab }
import ../driving { figures, offers, open_with, pasted, pick_from_menu, stored }
import ../example
import ../rules/samples
import ../rules/sketch { BoxId, BoxKind, Name, Route, Sketch, WireKind }
import ../words

with test_tabs

fn enter(tab: BrowserTab, field: Str, text: Str) {
  tab.type(field, text)
  tab.press("enter")
}

fn new_wires(before: Sketch, after: Sketch) -> List<Text> {
  after.wires.filter(it => not before.wires.has(it)).map(it => words.route_text(after, it.route))
}

test "Enter adds the wire that was typed, and not one that has the same words" {
  (typed, added, traffic) = each(
    ("Payments reads payments", "Payments reads payments", "7,188"),
    ("Emails calls Payments", "Emails calls Payments", "7,288"),
    ("Emails calls Pay", "Emails calls Payments", "7,288"),
  )
  tab = open_tab("/")
  tab.press_in("Payments module", "enter")
  enter(tab, "Add a wire", typed)
  expect new_wires(example.shop(), stored(tab)) == [added]
  expect figures(tab) == [traffic, "1", "1", "2"]
}

test "Enter changes nothing if the wire is there already, and the list says so" {
  tab = open_tab("/")
  tab.press_in("Payments module", "enter")
  tab.type("Add a wire", "Payments writes payments")
  expect offers(tab)[0] == "Payments writes payments (there already)"
  tab.press("enter")
  expect tab.is_disabled("Undo")
}

test "a wire of other boxes, or a call to itself, is listed first but can't be added" {
  tab = open_tab("/")
  tab.press_in("Checkout module", "enter")
  tab.type("Add a wire", "Cart reads carts")
  expect offers(tab) == ["Cart reads carts (can't be added here)", "Checkout reads carts"]
  tab.press("enter")
  expect tab.is_disabled("Undo")

  tab.type("Add a wire", "Checkout calls Checkout")
  expect offers(tab)[0] == "Checkout calls Checkout (can't be added here)"
  tab.press("enter")
  expect tab.is_disabled("Undo")

  tab.type("Add a wire", "Cart calls Pricing")
  expect offers(tab) == ["Cart calls Pricing (there already)"]
}

test "a wire that's typed in full is listed first, however many others have its words" {
  lines = List.filled_by(30, at => "Mod{at + 1} writes tab{at + 1} 1") + ["Orders reads orders 5"]
  sketch = pasted(lines.join("\n"))
  tab = open_with(sketch)
  tab.press_in(each("Orders module", "orders table"), "enter")
  tab.click("Add a wire")
  expect offers(tab).size == 30
  tab.type("Add a wire", "Orders writes orders")
  expect offers(tab)[0] == "Orders writes orders"
  tab.press("enter")
  expect new_wires(sketch, stored(tab)) == ["Orders writes orders"]
}

test "of a module and a table with one name, Boxes takes the one in the case that was typed" {
  tab = open_tab("/")
  tab.press_in("Catalog service", "enter")
  enter(tab, "Boxes", "Payments")
  after = stored(tab)
  expect [15, 14].map(id => after.service_name(after.home(id))) == ["Catalog", "Billing"]
  expect figures(tab) == ["7,574", "2", "1", "3"]
}

test "the first row of Boxes does nothing if nothing is typed, or the box is there already" {
  tab = open_tab("/")
  tab.press_in("Catalog service", "enter")
  tab.click("Boxes")
  expect offers(tab)[0] == "Type a name, or choose a box"
  tab.type("Boxes", "Search")
  expect offers(tab) == ["Search (there already)"]
  tab.press("enter")
  expect tab.is_disabled("Undo")
}

test "Boxes says which is the table, if a module has the very same name" {
  tab = open_tab("/")
  tab.press_in("payments table", "enter")
  tab.type("Name", "Payments")
  tab.press_in("Catalog service", "enter")
  tab.type("Boxes", "Payments")
  expect offers(tab) == ["Payments (table)", "Payments"]
}

// Each field, and something in the example whose details have it.
const searches: List<(Text, Text)> = [
  ("Pricing module", "Merge into"), ("Pricing module", "Add a wire"), ("Catalog service", "Boxes"),
]

test "with nothing typed, Enter takes only a row that has been moved to" {
  (subject, field) = searches[each(0..searches.size)]
  tab = open_tab("/")
  tab.press_in(subject, "enter")
  tab.click(field)
  for text in each([], [" "], ["s", ""]) { tab.type(field, text) }
  tab.press("enter")
  expect tab.is_disabled("Undo")

  tab.click(field)
  tab.press("down")
  tab.press("enter")
  expect not tab.is_disabled("Undo")
}

test "a row that was moved to is forgotten once the list has closed" {
  (subject, field) = searches[each(0..searches.size)]
  tab = open_tab("/")
  tab.press_in(subject, "enter")
  tab.click(field)
  tab.press("down")
  if each(true, false) { tab.press("escape") } else { tab.click("Name") }
  tab.click(field)
  tab.press("enter")
  expect tab.is_disabled("Undo")
}

test "the list of all wires puts first the one that was typed" {
  tab = open_tab("/")
  pick_from_menu(tab, "List all wires…")
  tab.type(css("dialog input[type=search]"), "Payments writes payments")
  expect tab.texts(css("tbody tr")) == [
    "Payments writes payments Inside Billing direct 130",
    "Payments writes ledger Inside Billing direct 250",
  ]
}

// Each of these names is, or is part of, another.
const lookalikes: List<(Name, BoxKind)> = [
  ("Mail", :module),
  ("Mailer", :module),
  ("Bulk Mail", :module),
  ("Mail reads", :module),
  ("mail", :table),
  ("mails", :table),
  ("mailers", :table),
]

// Every wire that could be written with these boxes, even a module's call to itself.
fn writable_routes(sketch: Sketch) -> List<Route> {
  ids = sketch.boxes.keys()
  ends = ids.flat_map(from => ids.map(to => (from, to)))
  ends.flat_map(((from, to)) => WireKind.all.map(kind => Route { from, to, kind })).filter(it => {
    sketch.boxes[it.from].kind == :module and sketch.boxes[it.to].kind == it.kind.target
  })
}

// The lookalikes in any order, with some of their wires. Some of them are in Post and in Send.
fn confusing(seed: Int) -> Sketch {
  var sketch = Sketch(), rng = random.new(seed), boxes = copy lookalikes
  rng.shuffle(edit boxes)
  ids = boxes.map(((name, kind)) => samples.add(edit sketch, name, kind: kind))
  for route in writable_routes(sketch) {
    if rng.below(3) == 0 { sketch.set_wire(route, 1) }
  }

  _ = samples.circle(edit sketch, "Post", ids.filter(id => id == 1 or rng.below(3) == 0))
  _ = sketch.add_operation("Send", ids.filter(_ => rng.below(3) == 0))
  sketch
}

fn open_box(tab: BrowserTab, sketch: Sketch, id: BoxId) {
  tab.press_in("{sketch.boxes[id].name} {sketch.boxes[id].kind.name}", "enter")
}

// The sketch as it is after typing and Enter, which are then undone.
fn tried(tab: BrowserTab, field: Str, text: Str) -> Sketch {
  enter(tab, field, text)
  after = stored(tab)
  if not tab.is_disabled("Undo") { tab.click("Undo") }
  after
}

test "any wire that's typed in full is added if the box could have it, and no other is" {
  set_time_limit(120s)
  id = each(1..=lookalikes.size)
  var sketch = confusing(id)
  tab = open_with(sketch)
  open_box(tab, sketch, id)
  for at, route in writable_routes(sketch) {
    title = words.route_text(sketch, route)
    typed = if at % 2 == 0 { copy title } else { " {title.upper_ascii().replace(" ", "  ")}" }

    // Pasting is quicker than typing a key at a time.
    tab.press_in("Add a wire", "ctrl+a")
    tab.paste("Add a wire", typed)
    tab.press("enter")
    is_own = route.from == id or route.to == id
    if is_own and not sketch.wires.any(it => it.route == route) { sketch.set_wire(route, 100) }
    expect stored(tab) == sketch
  }
}

test "a name that's typed in full in Add a wire gets a wire to that box, if there's one to add" {
  set_time_limit(120s)
  id = each(1..=lookalikes.size)
  sketch = confusing(id)
  tab = open_with(sketch)
  open_box(tab, sketch, id)
  for other, box in sketch.boxes.filter((other, _) => other != id) {
    between =
      writable_routes(sketch).filter(it => [it.from, it.to].sorted() == [id, other].sorted())
    if between.is_empty() { continue }
    missing = between.filter(route => not sketch.wires.any(it => it.route == route))
    added = new_wires(sketch, tried(tab, "Add a wire", box.name))
    expect added.size == min(1, missing.size)
    expect added.all(title => missing.any(route => words.route_text(sketch, route) == title))
  }
}

test "any name that's typed in full in Boxes brings in that box, and no other" {
  set_time_limit(120s)
  (sketch, is_service) = (confusing(each(0..4)), each(true, false))
  tab = open_with(sketch)
  for id, box in sketch.boxes {
    if is_service { tab.press_in("Post service", "enter") } else { open_operation(tab) }
    after = tried(tab, "Boxes", box.name)
    members = [sketch, after].map(it => {
      if is_service { it.members(8) } else { it.operations[9].members.keys() }
    })

    expect Set.of(members[1]) == Set.of(members[0] + [id])
    tab.click("Back")
  }
}

fn open_operation(tab: BrowserTab) { tab.click(css("#operations button")) }

test "any name that's typed in full in Merge into merges with a box of that name, or with none" {
  set_time_limit(120s)
  id = each(1..=lookalikes.size)
  sketch = confusing(id)
  tab = open_with(sketch)
  for _, box in sketch.boxes {
    open_box(tab, sketch, id)
    enter(tab, "Merge into", box.name)
    kept = sketch.boxes.filter((other, it) => {
      other != id and it.kind == sketch.boxes[id].kind and it.name.equals_no_case_ascii(box.name)
    })

    expect tab.is_disabled("Undo") == kept.is_empty()
    if kept.values() is [only] {
      expect tab.value("Name") == only.name
      tab.click("Undo")
    }
  }
}

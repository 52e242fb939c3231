import test_tabs { BrowserTab, css, open_tab, role }
import ../driving { figures, pick_from_menu }

with test_tabs

fn downloaded(tab: BrowserTab) -> Text {
  (tab.downloads().last() else panic("nothing was downloaded")).text()
}

fn open_text(tab: BrowserTab, text: Str) {
  tab.add_file("chosen.json", "application/json", text.bytes)
  tab.type("Open", "chosen.json")
}

test "a blank sketch says what to do on every tab, and can be undone" {
  tab = open_tab("/")
  pick_from_menu(tab, "Start a blank sketch")
  expect figures(tab) == ["0", "0", "0", "0"] and tab.is_visible(css(".blank"))
  for name in ["Moves", "Order"] {
    tab.click(role(:tab, name))
    expect tab.has_text(role(:tabpanel), "Circle some boxes into a service")
  }

  tab.click("Undo")
  expect figures(tab) == ["7,188", "1", "1", "2"]
}

test "a saved file opens again, and a damaged or foreign one changes nothing" {
  tab = open_tab("/")
  pick_from_menu(tab, "Save to a file")
  saved = downloaded(tab)
  pick_from_menu(tab, "Start a blank sketch")
  open_text(tab, saved)
  expect figures(tab) == ["7,188", "1", "1", "2"]

  for text in ["", `{"name": "left-pad"}`, saved.replace(`"to": 2,`, `"to": 99,`)] {
    open_text(tab, text)
    expect tab.has_text(css(".toast[data-kind=error]"), "That file isn't a sketch")
    expect figures(tab) == ["7,188", "1", "1", "2"]
    tab.reload()
  }
}

test "the plan has the order and the cuts" {
  tab = open_tab("/")
  pick_from_menu(tab, "Download the plan as Markdown")
  lines = downloaded(tab).lines().map(line => "{line}")
  expect lines.has("- **Billing**: payments, Payments, ledger and Refunds")
  expect lines.has("1. **Catalog**: Cuts 3 wires, 5,860/min.")
  expect lines.any(
    line => line.starts_with("2. **Billing + Ordering**: These depend on each other")
  )
  expect lines.has("- Reserve stock, across Ordering and Catalog")
  expect lines.has("- orders, written by Ordering and Billing")
  expect lines.has("- Pricing reads products, 3,200/min")
}

test "the page says so if what was saved can't be read" {
  tab = open_tab("/")
  tab.store(:local, "sketch", "not a sketch")
  tab.reload()
  expect tab.has_text(role(:alert), "can't be read")
}

test "the page says so if it can't save, and keeps working" {
  tab = open_tab("/")
  tab.set_storage_full(true)
  tab.click("Add a table")
  expect tab.has_text(css("#notices"), "save")
  tab.click("Add a table")
  expect tab.count(css(".tile")) == 22
}

test "names that look like Markdown are still there when the plan is shown" {
  tab = open_tab("/")
  for (before, after) in [("Pricing module", "__init__"), ("products table", "Cache<Item>")] {
    tab.press_in(before, "enter")
    tab.type("Name", after)
  }

  pick_from_menu(tab, "Download the plan as Markdown")
  expect downloaded(tab).contains(`- \_\_init\_\_ reads Cache\<Item\>, 3,200/min`)
}

// Starts a blank sketch on a first visit, which asks nothing, and gives it Cart and Tax.
fn open_with_cart_and_tax() -> BrowserTab {
  tab = open_tab("/")
  pick_from_menu(tab, "Start a blank sketch")
  expect not is_asking(tab)
  pick_from_menu(tab, "Paste wires…")
  tab.type("Wires", "Cart calls Tax 5")
  tab.click("Add to the sketch")
  tab
}

fn is_asking(tab: BrowserTab) -> Bool { tab.is_visible("Replace this sketch?") }

test "the example doesn't replace my sketch until I agree, and I can save it first" {
  tab = open_with_cart_and_tax()
  pick_from_menu(tab, "Open the example shop")
  expect is_asking(tab)
  tab.click("Cancel")
  tab.reload()
  expect tab.texts(css(".tile .name")) == ["Cart", "Tax"]

  pick_from_menu(tab, "Open the example shop")
  tab.click("Save to a file first")
  saved = json.decode<SketchFile>(downloaded(tab)).service_boundary_sketch
  expect saved.boxes.map((_, box) => "{box.name}") == ["Cart", "Tax"]
  expect saved.wires.map(wire => (wire.route.from, wire.route.to, wire.rate)) == [(1, 2, 5)]
  expect figures(tab) == ["7,188", "1", "1", "2"] and not is_asking(tab)

  tab.click("Undo")
  expect tab.texts(css(".tile .name")) == ["Cart", "Tax"]
}

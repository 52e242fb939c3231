import test_tabs { open_tab }
import ../driving { downloaded_plan, pick_from_menu }
import ../example
import ../rules/samples { plan_wire }
import ../rules/sketch { Name }

table Piece | text: Str {
  word      | "order"
  number    | "12"
  phrase    | " x"
  under     | "_"
  star      | "*"
  tag       | "<T>"
  link      | "[a](b)"
  code      | "`"
  slash     | "\\"
  entity    | "&amp;"
  tilde     | "~"
  hash      | "#"
  dash      | "-"
  plus      | "+"
  dot       | "."
  bracket   | ")"
}

type Pieces = List<Piece> where 1 <= it.size <= 5

// The plan for the example, with one name on every box, service and operation.
fn plan_with(name: Name, is_fixed: Bool) -> Text {
  var sketch = example.shop()
  if is_fixed {
    for ends in [[11, 15], [17, 13]] { _ = sketch.add_operation("Operation", ends) }
  }

  plan_wire(edit sketch, "Pricing reads products", :decoupled)
  for id in sketch.boxes.keys() { sketch.rename_box(id, name) }
  for id in sketch.services.keys() { sketch.rename_service(id, name) }
  for id in sketch.operations.keys() { sketch.rename_operation(id, name) }
  markdown(sketch)
}

fn is_wordy(byte: u8?) -> Bool { byte is some('a'..='z' | 'A'..='Z' | '0'..='9') }

// What's sure to show of a line, which leaves out every mark that Markdown might act on.
fn shown(line: Str) -> Text {
  item = line.trim().strip_prefix("- ") else line
  (first, rest) = item.cut(' ')
  is_bullet = first is "-" | "+"
    or (first.strip_suffix(".") else first.strip_suffix(")"))?.parse_digits(10) is not none
  text = if is_bullet { rest else "" } else { item }

  var kept = List<u8>(), is_escaped = false
  for at, byte in text.bytes {
    is_inside_word =
      at > 0 and is_wordy(text.bytes.get(at - 1)) and is_wordy(text.bytes.get(at + 1))
    is_mark = "\\`*[]<>&~#".has(byte) or (byte == '_' and not is_inside_word)
    if is_escaped or not is_mark { kept.push(byte) }
    is_escaped = byte == '\\' and not is_escaped
  }

  kept.utf8_lossy()
}

test "every name shows in the plan as it was typed, wherever it's used" (pieces: Pieces) {
  name: Text = pieces.map(piece => "{piece.text}").join("").trim()
  is_fixed = each(false, true)
  expect plan_with(name, is_fixed).lines().map(line => shown(line))
    == plan_with("NAME", is_fixed).lines().map(line => shown(line).replace("NAME", name))
}

test "a circle's step has its work, and then its suggestion, marked as not applied" {
  var sketch = example.shop()
  plan_wire(edit sketch, "Storefront calls Cart", :decoupled)
  lines =
    markdown(sketch).cut_text("\n2. **Billing + Ordering**").1?.lines() else panic("it's there")
  expect lines[1..6] == [
    "   - To do before this step:",
    "     - Storefront calls Cart, 1,100/min, as an event",
    "   - Suggested to open this circle, but not applied:",
    "     - Refunds writes orders, 8/min, as an event",
    "   - That would leave 7,188/min over the network, 1 split operation, 0 shared tables and 0 services in a circle.",
  ]
  expect lines[6].starts_with("3. ")
}

test "the plan has the order and the cuts" with test_tabs {
  tab = open_tab("/")
  lines = downloaded_plan(tab).lines().map(line => "{line}")
  expect lines.has("- **Billing**: payments, Payments, ledger and Refunds")
  expect lines.has("1. **Catalog**: Cuts 3 wires, 5,860/min.")
  expect lines.any(
    line => line.starts_with("2. **Billing + Ordering**: These depend on each other")
  )
  expect lines.has("- Reserve stock, across Ordering and Catalog")
  expect lines.has("- orders, written by Ordering and Billing")
  expect lines.has("- Pricing reads products, 3,200/min")
}

test "a blank sketch's plan has every section, and each says that there's nothing" with test_tabs {
  tab = open_tab("/")
  pick_from_menu(tab, "Start a blank sketch")
  expect downloaded_plan(tab).lines().filter(line => not line.is_empty()) == [
    "# Extraction plan",
    "## Services",
    "None.",
    "## Order of extraction",
    "None.",
    "## Split operations",
    "None.",
    "## Tables with several writers",
    "None.",
    "## Wires over the network",
    "None.",
  ]
}

test "names that look like Markdown are still there when the plan is shown" with test_tabs {
  tab = open_tab("/")
  for (before, after) in [("Pricing module", "__init__"), ("products table", "Cache<Item>")] {
    tab.press_in(before, "enter")
    tab.type("Name", after)
  }

  expect downloaded_plan(tab).contains(`- \_\_init\_\_ reads Cache\<Item\>, 3,200/min`)
}

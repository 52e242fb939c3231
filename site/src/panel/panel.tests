import json
import test_tabs { css, open_tab }
import ../driving {
  choose_plan, downloaded, downloaded_plan, drag_over, figures, open_text, open_with, paste_wires,
  pasted, pick_from_menu, show_order, stored,
}
import ../rules/samples { add, circle, wire }
import ../rules/sketch { Sketch }

with test_tabs

test "the example's figures and cuts are those that were worked out by hand" {
  tab = open_tab("/")
  expect tab.texts(css(".scoreboard strong")) == ["7,188", "1", "1", "2"]
  expect tab.texts(css("#operations li")) == [
    "Reserve stock Needs a transaction across Ordering and Catalog Split",
    "Place an order Whole",
    "Take a payment Whole",
  ]
  expect tab.texts(css("#shared li")) == ["orders Written by Ordering and Billing 2 writers"]
  expect tab.texts(css("#circles li")) == ["Billing Ordering Circle"]
  expect tab.texts(css("#crossing li")) == [
    "Pricing reads products Ordering → Catalog 3,200/min",
    "Storefront calls Search Monolith → Catalog 2,400/min",
    "Storefront calls Cart Monolith → Ordering 1,100/min",
    "Inventory writes stock Ordering → Catalog 260/min",
    "Checkout calls Payments Ordering → Billing 130/min",
    "Shipping reads orders Monolith → Ordering 90/min",
    "Refunds writes orders Billing → Ordering 8/min",
  ]
}

test "the cuts and the Markdown say which wires are events and copies, and their arrows show it" {
  tab = open_tab("/")
  choose_plan(tab, "Pricing reads products", "Copy")
  choose_plan(tab, "Refunds writes orders", "Event")
  choose_plan(tab, "Storefront calls Cart", "Keep direct")
  expect tab.texts(css("#crossing li:has(.badge)")) == [
    "Pricing reads products copy Ordering → Catalog 3,200/min",
    "Refunds writes orders event Billing → Ordering 8/min",
  ]
  cuts = downloaded_plan(tab).cut_text("## Wires over the network").1 else panic("it's there")
  expect cuts.lines().filter(line => line.contains(", as ")) == [
    "- Pricing reads products, 3,200/min, as a copy",
    "- Refunds writes orders, 8/min, as an event",
  ]
  expect tab.count(css(".arrow.decoupled")) == 2
  expect tab.texts(css(".legend li:has(.decoupled)")) == ["Event or copy"]

  // The copy now shares an arrow with a direct write.
  for name in ["Catalog", "Ordering"] { tab.double_click("{name} service") }
  expect tab.count(css(".arrow.decoupled")) == 1
}

test "the order lists the services of a circle together" {
  tab = open_tab("/")
  show_order(tab)
  expect tab.texts(css(".steps .tags")) == ["Catalog", "Billing Ordering", "Monolith"]
  expect tab.texts(css(".steps p")) == [
    "Cuts 3 wires, 5,860/min.",
    "These depend on each other in a circle, so they go together. Cuts 4 wires, 1,328/min. Depends on Catalog.",
    "What's left stays where it is. Depends on Catalog and Ordering.",
  ]
  expect tab.texts(css(".strands li")) == ["Billing → Ordering 8/min", "Ordering → Billing 130/min"]
}

test "a circle that runs through the monolith is one step, and says so" {
  tab = open_tab("/")
  tab.press_in("Accounts module", "enter")
  tab.click("Circle it alone")
  tab.click("Back")
  show_order(tab)
  expect tab.texts(css(".steps .tags")) == ["Catalog", "Billing Ordering", "Accounts Monolith"]
  expect tab.has_text(css(".steps > :last-child"), "It's in a circle with the monolith")
  expect tab.has_text(css(".steps > :last-child"), "Cuts 2 wires, 940/min.")
}

test "the monolith's step follows a circle, unless the circle depends on it" {
  var sketch = Sketch()
  (admin, cart, pay) =
    (add(edit sketch, "Admin"), add(edit sketch, "Cart"), add(edit sketch, "Pay"))
  _ = circle(edit sketch, "Ordering", [cart])
  _ = circle(edit sketch, "Billing", [pay])
  wire(edit sketch, cart, :call, pay, 10)
  wire(edit sketch, pay, :call, cart, 5)
  tab = open_with(sketch)
  show_order(tab)
  expect tab.texts(css(".steps .tags")) == ["Ordering Billing", "Monolith"]
  expect tab.has_text(css(".steps > :first-child"), "Cuts 2 wires, 15/min.")
  lines: List<Text> = [
    "Cuts 2 wires, 15/min.",
    "   - Suggested to open this circle, but not applied:",
    "     - Pay calls Cart, 5/min, as an event",
    "   - That would leave 15/min over the network, 0 split operations, 0 shared tables and 0 services in a circle.",
    "2. **Monolith**",
  ]
  expect downloaded_plan(tab).contains(lines.join("\n"))

  wire(edit sketch, cart, :call, admin, 1)
  tab.store(:local, "sketch", json.encode(sketch))
  expect tab.texts(css(".steps .tags")) == ["Monolith", "Billing Ordering"]
  expect downloaded_plan(tab).contains("1. **Monolith**")
}

test "a copy outlasts a pasted rate, a move and a file, and is work only while it's cut" {
  tab = open_tab("/")
  choose_plan(tab, "Pricing reads products", "Copy")
  paste_wires(tab, "Pricing reads products 4000")
  show_order(tab)
  work: List<Text> = ["Pricing reads products, 4,000/min, as a copy"]
  expect figures(tab)[0] == "7,988" and tab.texts(css(".work li")) == work

  drag_over(tab, [(450, 350), (350, 330), (230, 300)])
  expect stored(tab).home(10) == 21 and tab.count(css(".work")) == 0
  drag_over(tab, [(230, 300), (350, 330), (560, 380)])
  expect tab.texts(css(".steps > :has(.work) .tags")) == ["Catalog"]
  expect tab.texts(css(".work li")) == work

  tab.reload()
  pick_from_menu(tab, "Save to a file")
  other = open_tab("/", browser: "other")
  open_text(other, downloaded(tab))
  for it in [tab, other] {
    show_order(it)
    expect it.texts(css(".work li")) == work
  }
}

// Web stays in the monolith, and every other module is alone in a service.
fn each_alone(lines: Str) -> Sketch {
  var sketch = pasted(lines)
  for id, box in copy sketch.boxes {
    if box.name != "Web" { _ = circle(edit sketch, box.name, [id]) }
  }

  sketch
}

// Each step's services and the rate that it prints, which the Markdown has to agree with.
fn order_of(lines: Str) -> List<Text> {
  tab = open_with(each_alone(lines))
  show_order(tab)
  (tags, texts) = (tab.texts(css(".steps .tags")), tab.texts(css(".steps > li > p")))
  plan = downloaded_plan(tab)
  List.filled_by(tags.size, at => {
    expect plan.contains("\n{at + 1}. **{tags[at].replace(" ", " + ")}**: {texts[at]}\n")
    names = tags[at].words().list().sorted().join("+")
    (start, some(_)) = texts[at].cut_text("/min") else return names
    "{names} {start.cut_last(' ').1 else ""}"
  })
}

test "of two circles that are ready, the quieter goes first, but a smaller step goes before both" {
  lines = "A calls B 1\nB calls A 1\nWeb calls B 90,000\nC calls D 10\nD calls C 10"
  expect order_of(lines) == ["C+D 20", "A+B 90,002", "Monolith"]
  expect order_of("{lines}\nWeb calls E 500,000")
    == ["E 500,000", "C+D 20", "A+B 90,002", "Monolith"]
}

test "a wire that an earlier step has cut doesn't make a step count as busy" {
  expect order_of("Web calls X 5\nWeb calls Y 100\nX calls Z 90,000\nY calls Z 1")
    == ["Z 90,001", "X 5", "Y 100", "Monolith"]
}

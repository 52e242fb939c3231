import test_tabs { BoundingBox, BrowserTab, css, open_tab, wait }
import ../driving { drag_over, figures, open_with, services, shipping_loop, stored, trace_over }
import ../rules/samples
import ../rules/sketch { Name, Sketch, Spot }

with test_tabs

test "a loop shows its cost as it's drawn, and makes a service when it's let go" {
  tab = open_tab("/")
  tab.click("Circle")
  trace_over(tab, shipping_loop)

  // Shipping now calls Emails in the monolith, over the network.
  expect figures(tab) == ["7,233", "1", "1", "2"]
  expect tab.texts(css(".scoreboard .badge")) == ["+45"] and tab.is_disabled("Undo")

  tab.pointer_up()
  expect services(tab) == ["Catalog", "Ordering", "Billing", "Shipping"]
  expect figures(tab) == ["7,233", "1", "1", "2"] and tab.count(css(".scoreboard .badge")) == 0
  expect tab.attribute("Move", "aria-pressed") == "true"
}

test "a loop that's empty, or holds only a pinned box, says so" {
  tab = open_tab("/")
  tab.click("Circle")
  drag_over(tab, [(800, 20), (900, 20), (900, 90)])
  expect tab.is_visible("There was no box inside that loop.")
  drag_over(tab, [(990, 400), (1090, 400), (1090, 480), (990, 480)])
  expect tab.is_visible("A pin kept ledger from moving.") and tab.is_disabled("Undo")
}

test "dragging a box into another service is one step" {
  tab = open_tab("/")
  drag_over(tab, [(450, 350), (350, 330), (230, 300)])
  expect figures(tab) == ["4,688", "1", "1", "2"]
  tab.click("Undo")
  expect figures(tab) == ["7,188", "1", "1", "2"] and tab.is_disabled("Undo")
}

fn circle_checkout(tab: BrowserTab) {
  tab.press_in("Checkout module", "enter")
  tab.click("Circle it alone")
  expect figures(tab) == ["7,673", "2", "2", "3"]
}

fn service_of_inventory(tab: BrowserTab) -> Text { stored(tab).service_name(stored(tab).home(12)) }

test "a box can be dragged into a service that lies inside its own" {
  tab = open_tab("/")
  circle_checkout(tab)
  trace_over(tab, [(480, 510), (560, 440), (650, 370)])
  expect figures(tab) == ["7,548", "2", "2", "3"]
  tab.pointer_up()
  expect figures(tab) == ["7,548", "2", "2", "3"] and service_of_inventory(tab) == "Checkout"

  tab.click("Undo")
  wait(1s)  // The box glides back.
  drag_over(tab, [(480, 510), (560, 440), (600, 280)])
  expect stored(tab).boxes[12].spot == Spot { x: 600, y: 280 }
  expect figures(tab) == ["7,673", "2", "2", "3"] and service_of_inventory(tab) == "Ordering"
}

test "a drag that's interrupted, or joined by a second finger, changes nothing" {
  tab = open_tab("/")
  tab.finger_down(css("#canvas"), 450.0, 350.0)
  tab.finger_move(css("#canvas"), 230.0, 300.0)
  expect figures(tab)[0] == "4,688"
  tab.cancel_touch()
  expect figures(tab)[0] == "7,188"

  tab.finger_down(css("#canvas"), 450.0, 350.0)
  tab.finger_move(css("#canvas"), 230.0, 300.0)
  tab.finger_down(css("#canvas"), 800.0, 80.0, finger: 2)
  tab.finger_up()
  tab.finger_up(finger: 2)
  expect figures(tab)[0] == "7,188" and tab.is_disabled("Undo")
}

test "a drawn wire and a tied operation are counted" {
  tab = open_tab("/")
  tab.click("Wire")
  drag_over(tab, [(930, 340), (500, 100), (70, 30)])
  expect figures(tab) == ["7,288", "1", "2", "3"]
  drag_over(tab, [(70, 30), (190, 400)])
  expect tab.is_visible("A wire joins a module to another module or to a table.")

  tab.click("Tie")
  drag_over(tab, [(950, 500), (1100, 500), (900, 740), (730, 740)])
  expect figures(tab) == ["7,288", "2", "2", "3"]
}

test "a drag still finds its box after the view has been panned and zoomed" {
  tab = open_tab("/")
  whole = tab.attribute(css("#canvas"), "viewBox")
  drag_over(tab, [(800, 80), (900, 120)])
  tab.click("Zoom in")
  expect tab.attribute(css("#canvas"), "viewBox") != whole and tab.is_disabled("Undo")

  drag_over(tab, [(450, 350), (230, 300)])
  expect figures(tab)[0] == "4,688"
  expect tab.attribute(css(".tile", showing: "Pricing"), "transform") == "translate(230 300)"
  tab.click("Show everything")
  expect tab.attribute(css("#canvas"), "viewBox") == whole
}

test "a box that's added outside the view is brought into it" {
  tab = open_tab("/")
  for _ in 0..6 { tab.press("+") }
  tab.click("Add a module")
  expect tab.bounding_box("New module module").overlaps(tab.bounding_box(css("#canvas")))
}

test "dragging a service moves all of its boxes, and cuts nothing new" {
  tab = open_tab("/")
  drag_over(tab, [(50, 400), (50, 450)])
  expect tab.attribute(css(".tile", showing: "Search"), "transform") == "translate(210 250)"
  expect tab.attribute(css(".tile", showing: "stock"), "transform") == "translate(120 570)"
  expect figures(tab) == ["7,188", "1", "1", "2"]
}

test "Tab brings a box into view, and keeps the zoom" {
  tab = open_tab("/")
  for _ in 0..5 { tab.click("Zoom in") }
  width = tab.bounding_box("users table").width
  tab.press_in("Accounts module", "shift+tab")
  expect tab.bounding_box("users table").overlaps(tab.bounding_box(css("#canvas")))
  expect tab.bounding_box("users table").width.is_near(width, 2.0)
}

test "whatever Tab reaches on the canvas is in view, at any zoom" {
  set_time_limit(120s)
  tab = open_tab("/")
  tab.double_click("Billing service")
  zooms = each(0, 3, 8)
  for _ in 0..zooms { tab.press("+") }
  start = tab.attribute(css("#canvas"), "viewBox")
  tab.focus("Add a table")
  for _ in 0..tab.count(css(".handle")) {
    tab.press("tab")
    expect tab.bounding_box(css(".handle:focus")).overlaps(tab.bounding_box(css("#canvas")))
  }

  expect zooms > 0 or tab.attribute(css("#canvas"), "viewBox") == start
}

// This goes by what the browser draws, so it takes in the marks and the badges.
fn expect_clear_cards(tab: BrowserTab) {
  cards = tab.texts(css(".service-card .name")).map(name => tab.bounding_box("{name} service"))
  tiles = tab.texts(css(".tile .name")).map(name => {
    tab.bounding_box(css(`.handle[aria-label^="` + name + ` "] .tile`))
  })

  for card in cards {
    expect cards.count(other => other.overlaps(card)) == 1
    expect not tiles.any(tile => tile.overlaps(card))
  }
}

test "two cards and a box that have the same middle can each be read and clicked" {
  sketch = samples.crossed(are_collapsed: false)
  tab = open_with(sketch)
  for name in ["Identity", "Ordering"] {
    tab.press_in("{name} service", "enter")
    tab.click("Collapse it into one box")
  }

  expect_clear_cards(tab)
  expect tab.texts(css(".service-card text"))
    == ["Identity", "40/min in", "0/min out", "Ordering", "30/min in", "0/min out"]
  for name in ["Identity", "Ordering"] {
    tab.click("{name} service")
    expect tab.value("Name") == name
  }

  for name in ["Identity", "Ordering"] { tab.double_click("{name} service") }
  expect tab.count(css(".tile")) == 5 and stored(tab) == sketch
}

test "as the browser draws them, no card touches another card or a box" {
  set_time_limit(120s)
  expect_clear_cards(open_with(samples.crowded(each(0..12))))
}

fn card_spots(tab: BrowserTab) -> List<Text?> {
  ["Identity", "Ordering"].map(
    name => tab.attribute(css(".service-card", showing: name), "transform")
  )
}

test "cards hold still while a box is dragged, so that it can be dropped on one" {
  tab = open_with(samples.crossed(are_collapsed: true))
  before = card_spots(tab)
  expect before == ["translate(300 312)", "translate(300 88)"]
  trace_over(tab, [(300, 200), (300, 170), (300, 145)])
  expect card_spots(tab) == before and tab.is_visible("Web module")

  tab.point_at(css("#canvas"), 300.0, 88.0)
  tab.pointer_up()
  expect stored(tab).service_name(stored(tab).home(5)) == "Ordering"
  expect_clear_cards(tab)
}

test "a card follows the pointer over other things, and is clear of them once it's let go" {
  tab = open_with(samples.crossed(are_collapsed: true))
  trace_over(tab, [(300, 312), (300, 250), (310, 200)])
  expect card_spots(tab) == ["translate(310 200)", "translate(300 88)"]
  tab.pointer_up()
  expect_clear_cards(tab)
}

test "Tab pans to where a card is drawn" {
  tab = open_with(samples.crossed(are_collapsed: true))
  for _ in 0..7 { tab.press("+") }
  tab.press_in("Web module", "shift+tab")
  (card, canvas) = (tab.bounding_box("Ordering service"), tab.bounding_box(css("#canvas")))
  expect canvas.y <= card.y and card.y + card.height <= canvas.y + canvas.height
}

// Every label is an element of the canvas's own, or inside one.
fn label_boxes(tab: BrowserTab, kind: Str) -> List<BoundingBox> {
  List.filled_by(tab.count(css(kind)), at => {
    tab.bounding_box(css("#canvas > :nth-child({at + 1} of {kind})"))
  })
}

fn expect_readable_cards(tab: BrowserTab) {
  labels = label_boxes(tab, ".rate") + label_boxes(tab, ".handle:has(.region-label)")
  for name in tab.texts(css(".service-card .name")) {
    for line in 1..=3 {
      text =
        tab.bounding_box(css(`[aria-label="` + name + ` service"] text:nth-of-type(` + "{line})"))
      expect not labels.any(label => label.overlaps(text))
    }
  }
}

test "three cards in a column, and the rates of the arrows between them, can all be read" {
  var sketch = Sketch()
  for at, (name, service) in [("Cart", "Ordering"), ("Pay", "Billing"), ("Search", "Catalog")] {
    id = sketch.add_box(name, :module, Spot { x: 0, y: 130 * at })
    sketch.collapse(samples.circle(edit sketch, service, [id]), true)
  }

  for (from, to, rate) in [(1, 5, 500), (5, 1, 7200), (1, 3, 40)] {
    samples.wire(edit sketch, from, :call, to, rate)
  }

  tab = open_with(sketch)
  expect tab.texts(css(".rate")) == ["500", "7,200", "40"]
  expect_readable_cards(tab)
  rates = label_boxes(tab, ".rate")
  expect rates.all(rate => rates.count(other => other.overlaps(rate)) == 1)
  tab.click(css(".rate", text: "7,200"))
  expect tab.has_text(css("#arrow-total"), "Catalog → Ordering")
}

test "a boundary's name steps aside from a card, even if its letters are wider than its plate" {
  (name, x) = each(("Billing", 0), ("WWWWWWWWWWWWWWWWWWWWWWWW", 220))
  var sketch = Sketch()
  cart = sketch.add_box("Cart", :module, Spot { x: 0, y: 0 })
  pay = sketch.add_box("Pay", :module, Spot { x, y: if x == 0 { 80 } else { 21 } })
  sketch.collapse(samples.circle(edit sketch, "Ordering and carts", [cart]), true)
  _ = samples.circle(edit sketch, name, [pay])
  tab = open_with(sketch)
  expect tab.texts(css(".region-label")) == [name]
  for line in 1..=3 {
    text = tab.bounding_box(css(".service-card text:nth-of-type({line})"))
    expect not tab.bounding_box(css(".region-label")).overlaps(text)
  }
}

test "as the browser draws them, no label hides a card's text" {
  set_time_limit(120s)
  expect_readable_cards(open_with(samples.crowded(each(0..12))))
}

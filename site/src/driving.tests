// Steps and questions that the page's tests share.
import json
import test_tabs { BrowserTab, css, open_blank_tab, role }
import ./exchange/wire_text
import ./rules/sketch { Sketch }

pub fn open_with(sketch: Sketch) -> BrowserTab {
  tab = open_blank_tab()
  tab.store(:local, "sketch", json.encode(sketch))
  tab.visit("/")
  tab
}

pub fn stored(tab: BrowserTab) -> Sketch {
  json.decode<Sketch>(tab.stored(:local, "sketch") else "")
}

// The traffic, and the counts of split operations, shared tables and services in a circle.
pub fn figures(tab: BrowserTab) -> List<Text> { tab.texts(css(".scoreboard strong")) }

pub fn services(tab: BrowserTab) -> List<Text> { tab.texts(css(".region-label")) }

// The rows that a search field lists.
pub fn offers(tab: BrowserTab) -> List<Text> { tab.texts(css("[role=option]")) }

// Presses at the first point of the sketch, and drags through the rest without letting go.
pub fn trace_over(tab: BrowserTab, points: [(Int, Int)]) {
  for at, (x, y) in points {
    tab.point_at(css("#canvas"), F64(x), F64(y))
    if at == 0 { tab.pointer_down() }
  }
}

pub fn drag_over(tab: BrowserTab, points: [(Int, Int)]) {
  trace_over(tab, points)
  tab.pointer_up()
}

// In the example, this goes round Shipping and shipments.
pub const shipping_loop: List<(Int, Int)> = [(250, 640), (670, 640), (670, 740), (250, 740)]

// Chooses the plan of a wire such as "Cart calls Tax", from the details of its module.
pub fn choose_plan(tab: BrowserTab, title: Str, plan: Str) {
  tab.press_in("{title.cut(' ').0} module", "enter")
  tab.type("Plan for {title}", plan)
  tab.click("Back")
}

pub fn pick_from_menu(tab: BrowserTab, item: Str) {
  tab.click("Sketch")
  tab.click(item)
}

pub fn show_order(tab: BrowserTab) { tab.click(role(:tab, "Order")) }

pub fn paste_wires(tab: BrowserTab, lines: Str) {
  pick_from_menu(tab, "Paste wires…")
  tab.type("Wires", lines)
  tab.click("Add to the sketch")
}

// The sketch that these lines make of a blank one, without the page.
pub fn pasted(lines: Str) -> Sketch {
  var sketch = Sketch()
  wire_text.add_to(edit sketch, wire_text.read(lines))
  sketch
}

pub fn open_text(tab: BrowserTab, text: Str) {
  tab.add_file("chosen.json", "application/json", text.bytes)
  tab.type("Open", "chosen.json")
}

pub fn downloaded(tab: BrowserTab) -> Text {
  (tab.downloads().last() else panic("nothing was downloaded")).text()
}

pub fn downloaded_plan(tab: BrowserTab) -> Text {
  pick_from_menu(tab, "Download the plan as Markdown")
  downloaded(tab)
}

// What the Markdown lists at one step of the order, under a heading that starts with these words.
pub fn listed_under(plan: Str, step: Int, heading: Str) -> List<Text> {
  indent = " ".repeat("{step}. ".size)
  rest = plan.cut_text("\n{step}. **").1 else panic("the plan has no step {step}")
  var found = List<Text>(), is_under = false
  for line in rest.lines()[1..] {
    item = line.strip_prefix(indent) else break
    match item.strip_prefix("  - ") {
      some(text) => if is_under { found.push(text) }
      none => is_under = item.starts_with("- {heading}")
    }
  }

  found
}

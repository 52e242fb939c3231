// Saving and opening a file, and the question before a sketch is replaced.
import test_tabs { BrowserTab, css, open_tab, role, wait }
import ../driving { downloaded, figures, open_text, open_with, paste_wires, pick_from_menu, stored }
import ../rules/samples

with test_tabs

test "a blank sketch says what to do on every tab, and can be undone" {
  tab = open_tab("/")
  pick_from_menu(tab, "Start a blank sketch")
  expect figures(tab) == ["0", "0", "0", "0"] and tab.is_visible(css(".blank"))
  for name in ["Moves", "Order"] {
    tab.click(role(:tab, name))
    expect tab.has_text(role(:tabpanel), "Circle some boxes into a service")
  }

  tab.click("Undo")
  expect figures(tab) == ["7,188", "1", "1", "2"]
}

test "a saved file opens again, and a damaged or foreign one changes nothing" {
  tab = open_tab("/")
  pick_from_menu(tab, "Save to a file")
  saved = downloaded(tab)
  pick_from_menu(tab, "Start a blank sketch")
  open_text(tab, saved)
  expect figures(tab) == ["7,188", "1", "1", "2"]

  for text in ["", `{"name": "left-pad"}`, saved.replace(`"to": 2,`, `"to": 99,`)] {
    open_text(tab, text)
    expect tab.has_text(css(".toast[data-kind=error]"), "That file isn't a sketch")
    expect figures(tab) == ["7,188", "1", "1", "2"]
    tab.reload()
  }
}

// Starts a blank sketch on a first visit, which asks nothing, and gives it Cart and Tax.
fn open_with_cart_and_tax() -> BrowserTab {
  tab = open_tab("/")
  pick_from_menu(tab, "Start a blank sketch")
  expect not is_asking(tab)
  paste_wires(tab, "Cart calls Tax 5")
  tab
}

pub fn is_asking(tab: BrowserTab) -> Bool { tab.is_visible("Replace this sketch?") }

test "the example doesn't replace my sketch until I agree, and I can save it first" {
  tab = open_with_cart_and_tax()
  pick_from_menu(tab, "Open the example shop")
  expect is_asking(tab)
  tab.click("Cancel")
  tab.reload()
  expect tab.texts(css(".tile .name")) == ["Cart", "Tax"]

  pick_from_menu(tab, "Open the example shop")
  tab.click("Save to a file first")
  saved = json.decode<SketchFile>(downloaded(tab)).service_boundary_sketch
  expect saved.boxes.map((_, box) => "{box.name}") == ["Cart", "Tax"]
  expect saved.wires.map(wire => (wire.route.from, wire.route.to, wire.rate)) == [(1, 2, 5)]
  expect figures(tab) == ["7,188", "1", "1", "2"] and not is_asking(tab)

  tab.click("Undo")
  expect tab.texts(css(".tile .name")) == ["Cart", "Tax"]
}

pub type Kind = blank | emptied | shop | changed_shop | mine | theirs

pub fn sketch_of(kind: Kind) -> Sketch {
  var sketch = if kind is :shop | :changed_shop { example.shop() } else { Sketch() }
  match kind {
    :blank | :shop => {}
    :emptied => sketch.remove_box(samples.add(edit sketch, "Gone"))
    :changed_shop => sketch.pin(1, true)
    :mine | :theirs => _ = samples.add(edit sketch, "{kind.name}")
  }

  sketch
}

pub fn file_of(sketch: Sketch) -> Text {
  json.encode(SketchFile { service_boundary_sketch: sketch })
}

// Every way to replace a sketch, by what it brings in.
fn ask_for(tab: BrowserTab, kind: Kind) {
  match kind {
    :blank => pick_from_menu(tab, "Start a blank sketch")
    :shop => pick_from_menu(tab, "Open the example shop")
    else => open_text(tab, file_of(sketch_of(kind)))
  }
}

test "the page asks just when work would be lost, and until then replaces nothing" {
  (from, to) = (Kind.all[each(0..Kind.all.size)], each(Kind.blank, :shop, :changed_shop, :mine))
  tab = open_with(sketch_of(from))
  ask_for(tab, to)
  is_work = from is :changed_shop | :mine | :theirs and from != to
  expect is_asking(tab) == is_work
  expect stored(tab) == sketch_of(if is_work { from } else { to })
}

test "only agreeing replaces a sketch, and Undo brings it back" {
  (tab, to) = (open_with(sketch_of(:mine)), each(Kind.blank, :shop, :theirs))
  answer = each("Replace it", "Save to a file first", "Cancel", "escape", "reload")
  ask_for(tab, to)
  match answer {
    "escape" => tab.press("escape")
    "reload" => tab.reload()
    else => tab.click(answer)
  }

  has_agreed = answer is "Replace it" | "Save to a file first"
  expect stored(tab) == sketch_of(if has_agreed { to } else { :mine })
  expect not is_asking(tab) and tab.is_disabled("Undo") == not has_agreed
  expect tab.downloads().map(file => json.decode<SketchFile>(file.text()).service_boundary_sketch)
    == if answer == "Save to a file first" { [sketch_of(:mine)] } else { [] }

  tab.press("ctrl+z")
  expect stored(tab) == sketch_of(:mine)
}

test "no shortcut changes the sketch behind the question" {
  tab = open_with(sketch_of(:mine))
  tab.press_in("mine module", "enter")
  ask_for(tab, :blank)
  for key in ["m", "p", "l", "delete", "escape"] { tab.press(key) }
  expect stored(tab) == sketch_of(:mine) and tab.value("Name") == "mine"
}

test "work that another tab saves before the question, or during it, is asked about too" {
  (to, is_heard) = (each(Kind.blank, :shop, :changed_shop), each(false, true))
  answer = each(none, some("Replace it"), some("Save to a file first"))
  tab = open_with(sketch_of(if answer is none { :emptied } else { :mine }))
  if answer is not none { ask_for(tab, to) }
  tab.store(:local, "sketch", json.encode(sketch_of(:theirs)), is_heard: is_heard)
  if answer is some(button) { tab.click(button) } else { ask_for(tab, to) }
  expect is_asking(tab) and stored(tab) == sketch_of(:theirs)

  wait(1s)
  tab.click("Save to a file first")
  expect downloaded(tab).contains("theirs") and stored(tab) == sketch_of(to)
}

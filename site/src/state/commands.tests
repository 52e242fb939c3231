import test_tabs { BrowserTab, css, open_tab, role, wait }
import ../driving { figures, services, shipping_loop, trace_over }

with test_tabs

test "Escape drops a loop that's half drawn" {
  tab = open_tab("/")
  tab.press("c")
  trace_over(tab, shipping_loop)
  expect services(tab).size == 4
  tab.press("escape")
  tab.pointer_up()
  expect services(tab).size == 3 and tab.is_disabled("Undo")
}

test "the selection can be nudged, pinned and deleted by keys, and brought back" {
  tab = open_tab("/")
  tab.press_in("Pricing module", "enter")
  for key in ["right", "right", "down"] { tab.press(key) }
  expect tab.attribute(css(".tile", showing: "Pricing"), "transform") == "translate(490 370)"
  tab.press("p")
  expect tab.is_checked("Pin it to this service")
  tab.press("delete")
  expect figures(tab)[0] == "3,988"

  for _ in 0..3 { tab.press("ctrl+z") }
  expect figures(tab)[0] == "7,188" and tab.is_disabled("Undo")
}

test "keys that are typed in a field aren't shortcuts" {
  tab = open_tab("/")
  tab.press("m")
  for key in ["t", "c", "m", "backspace"] { tab.press(key) }
  expect tab.is_visible("tc module") and tab.count(css(".tile")) == 21
}

test "a selection that Undo removes doesn't come back as something else" {
  tab = open_tab("/")
  tab.click("Add a module")
  tab.click("Undo")
  expect tab.is_visible(role(:tab, "Cuts"))
  tab.click("Redo")
  expect tab.is_visible(role(:tab, "Cuts"))
}

test "the palette runs a command, and the help closes" {
  tab = open_tab("/")
  tab.press("ctrl+k")
  tab.click(css("[role=option]", showing: "Add a table"))
  expect tab.is_visible("New table table")
  tab.click("Help")
  expect tab.is_visible("How to use it")
  tab.click("Close")
  expect not tab.is_visible("How to use it")
}

test "keys that the panel's controls use don't delete or deselect what's being edited" {
  tab = open_tab("/")
  tab.click(css("#operations button", showing: "Place an order"))
  tab.press_in("Boxes", "left")
  tab.press("backspace")
  expect tab.count(css(".chip")) == 2

  tab.type("Boxes", "ca")
  tab.press("escape")
  expect tab.value("Name") == "Place an order"
}

test "tidying moves the boxes, apart from a pinned one, and changes no figure" {
  tab = open_tab("/")
  tab.click("Tidy the layout")
  wait(1s)
  expect tab.attribute(css(".tile", showing: "Pricing"), "transform") != "translate(450 350)"
  expect tab.attribute(css(".tile", showing: "ledger"), "transform") == "translate(1040 440)"
  expect figures(tab) == ["7,188", "1", "1", "2"]
}

test "the plus key zooms in, though it's typed with Shift" {
  tab = open_tab("/")
  tab.press("+")
  expect tab.attribute(css("#canvas"), "viewBox") == "70 36 960 648"
}

// Leaves the page so that every command has something to do.
fn open_busy(browser: Str) -> BrowserTab {
  tab = open_tab("/", browser: browser)
  tab.click("Zoom out")
  tab.click("Tie")
  tab.press_in("Emails module", "enter")
  for key in ["left", "p", "ctrl+z"] { tab.press(key) }
  tab
}

fn outcome(tab: BrowserTab) -> (List<Text>, Text?, Text?) {
  (
    tab.texts(css("dialog h2, #inspector h2, .tray [aria-pressed=true]")),
    tab.attribute(css("#canvas"), "viewBox"),
    tab.stored(:local, "sketch"),
  )
}

test "each key that the help lists does what its command does" {
  set_time_limit(120s)
  command = all[each(0..all.size)]
  (by_key, by_name) = (open_busy("keys"), open_busy("palette"))
  by_key.press(command.keys.replace("mod", "ctrl").replace("plus", "+"))
  by_name.press("ctrl+k")
  by_name.click(css("[role=option]", showing: command.label))
  expect outcome(by_key) == outcome(by_name)
}

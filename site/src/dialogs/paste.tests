import test_tabs { open_tab, role }
import ../driving { figures, paste_wires, pick_from_menu, stored }
import ../words

with test_tabs

test "pasted wires are added as one step, and none is added while one has a mistake" {
  tab = open_tab("/")
  paste_wires(tab, "pricing reads PRODUCTS 200\nReviews reads products")
  expect tab.has_text(role(:alert), "Line 2:") and figures(tab)[0] == "7,188"

  tab.click("Cancel")
  pick_from_menu(tab, "Paste wires…")
  tab.type("Wires", "{tab.value("Wires")} 30")
  tab.click("Add to the sketch")
  expect figures(tab)[0] == "4,218" and tab.is_visible("Reviews module")
  tab.click("Undo")
  expect figures(tab)[0] == "7,188" and tab.is_disabled("Undo")
}

test "a line's parts can be typed with Tab between them, and added by the keyboard alone" {
  tab = open_tab("/")
  tab.press("i")
  tab.type("Wires", "Meter reads")
  for part in ["calls", "Billing", "5"] {
    tab.press("tab")
    tab.paste("Wires", part)
  }

  expect tab.value("Wires") == "Meter reads\tcalls\tBilling\t5"
  expect tab.has_text(role(:dialog), "Shift+Tab goes to the buttons")
  tab.press("shift+tab")
  expect tab.is_focused("Add to the sketch")
  tab.press("enter")
  sketch = stored(tab)
  expect words.wire_text(sketch, sketch.wires[24]) == "Meter reads calls Billing, 5/min"
  expect sketch.boxes.values()[20..].map(box => (box.name, box.kind))
    == [("Meter reads", :module), ("Billing", :module)]
}

test "the keyboard reaches Cancel, whether or not there's anything to add" {
  (tab, typed) = (open_tab("/"), each("", "Cart calls Tax 5"))
  tab.press("i")
  tab.type("Wires", typed)
  tab.press("shift+tab")
  if not typed.is_empty() { tab.press("shift+tab") }
  expect tab.is_focused("Cancel") and tab.value("Wires") == typed
}

test "a rate that's left blank after a tab is refused, but an empty cell after a rate isn't" {
  tab = open_tab("/")
  tab.press("i")
  tab.paste("Wires", "Cart calls Pricing 2\t")
  tab.click("Add to the sketch")
  expect tab.has_text(role(:alert), "Line 1: The rate after the tab is missing.")
  expect tab.is_disabled("Undo")

  tab.press_in("Wires", "ctrl+a")
  tab.paste("Wires", "Cart calls Pricing\t5\t")
  tab.click("Add to the sketch")
  sketch = stored(tab)
  expect words.wire_text(sketch, sketch.wires[8]) == "Cart calls Pricing, 5/min"
  expect sketch.wires.size == 24
}

import test_tabs { open_tab, role }
import ../driving { figures, pick_from_menu }

with test_tabs

test "pasted wires are added as one step, and none is added while one has a mistake" {
  tab = open_tab("/")
  pick_from_menu(tab, "Paste wires…")
  tab.type("Wires", "pricing reads PRODUCTS 200\nReviews reads products")
  tab.click("Add to the sketch")
  expect tab.has_text(role(:alert), "Line 2:") and figures(tab)[0] == "7,188"

  tab.click("Cancel")
  pick_from_menu(tab, "Paste wires…")
  tab.type("Wires", "{tab.value("Wires")} 30")
  tab.click("Add to the sketch")
  expect figures(tab)[0] == "4,218" and tab.is_visible("Reviews module")
  tab.click("Undo")
  expect figures(tab)[0] == "7,188" and tab.is_disabled("Undo")
}

import test_tabs { css, open_tab }
import ../driving { drag_over, figures }

with test_tabs

test "a rate counts as it's typed, and a mistake leaves the old one" {
  tab = open_tab("/")
  tab.press_in("Pricing module", "enter")
  expect tab.texts(css(".wires span")) == ["Cart calls Pricing", "Pricing reads products"]

  tab.type("Rate at which Pricing reads products", "12x")
  expect tab.is_visible(words.rate_advice) and figures(tab)[0] == "7,188"
  tab.type("Rate at which Pricing reads products", "1,200")
  expect figures(tab)[0] == "5,188"
  tab.click("Remove the wire: Pricing reads products")
  expect figures(tab)[0] == "3,988"
}

test "a wire can be added from the keyboard" {
  tab = open_tab("/")
  tab.press_in("Emails module", "enter")
  tab.type("Add a wire", "writes ledg")
  tab.press("enter")
  expect tab.texts(css(".wires span")) == ["Shipping calls Emails", "Emails writes ledger"]
  expect figures(tab) == ["7,288", "1", "2", "2"]
}

test "a wire that has just been drawn asks for its rate, and can become a read" {
  tab = open_tab("/")
  tab.click("Wire")
  drag_over(tab, [(820, 690), (1040, 440)])
  expect tab.is_focused("Rate at which Emails writes ledger")
  tab.press("7")
  expect figures(tab) == ["7,195", "1", "2", "2"]
  tab.click("Make it a read")
  expect figures(tab) == ["7,195", "1", "1", "2"]
}

test "a collapsed service's arrow lists the wires that it adds up" {
  tab = open_tab("/")
  for name in ["Catalog service", "Ordering service"] {
    tab.press_in(name, "enter")
    tab.click("Collapse it into one box")
  }

  tab.click(css(".rate", text: "3,460"))
  expect tab.texts(css("#arrow-total")) == ["Ordering → Catalog 3,460/min, over the network"]
  expect tab.texts(css(".wires span")) == ["Pricing reads products", "Inventory writes stock"]
}

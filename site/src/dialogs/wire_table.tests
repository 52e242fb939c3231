import test_tabs { css, open_tab }
import ../driving { choose_plan, pick_from_menu }

with test_tabs

test "every wire is listed with the busiest first, and a row opens its arrow" {
  tab = open_tab("/")
  pick_from_menu(tab, "List all wires…")
  rows = tab.texts(css("tbody tr"))
  expect rows.size == 24 and rows[0] == "Pricing reads products Ordering → Catalog direct 3,200"
  expect rows[23] == "Refunds calls Payments Inside Billing direct 6"

  tab.click("Open Cart calls Pricing")
  expect tab.texts(css("#arrow-total")) == ["Cart → Pricing 700/min, without leaving the process"]
}

test "each wire is listed with its plan" {
  tab = open_tab("/")
  choose_plan(tab, "Pricing reads products", "Copy")
  choose_plan(tab, "Storefront calls Search", "Keep direct")
  choose_plan(tab, "Refunds calls Payments", "Event")
  pick_from_menu(tab, "List all wires…")
  expect tab.texts(css("tbody tr"))
      .filter(row => not row.replace("kept direct", "").contains("direct"))
    == [
      "Pricing reads products Ordering → Catalog copy 3,200",
      "Storefront calls Search Monolith → Catalog kept direct 2,400",
      "Refunds calls Payments Inside Billing event 6",
    ]
}

test "a search lists equal matches with the busiest first, unless a column is chosen" {
  tab = open_tab("/")
  pick_from_menu(tab, "List all wires…")
  tab.type(css("dialog input[type=search]"), "Payments")
  expect tab.texts(css("tbody td:last-child")) == ["250", "130", "130", "6"]
  tab.click(css("th button", showing: "Times a minute"))
  expect tab.texts(css("tbody td:last-child")) == ["6", "130", "130", "250"]
}

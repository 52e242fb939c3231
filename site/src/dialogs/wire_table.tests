import test_tabs { css, open_tab }
import ../driving { pick_from_menu }

with test_tabs

test "every wire is listed with the busiest first, and a row opens its arrow" {
  tab = open_tab("/")
  pick_from_menu(tab, "List all wires…")
  rows = tab.texts(css("tbody tr"))
  expect rows.size == 24 and rows[0] == "Pricing reads products Ordering → Catalog 3,200"
  expect rows[23] == "Refunds calls Payments Inside Billing 6"

  tab.click("Open Cart calls Pricing")
  expect tab.texts(css("#arrow-total")) == ["Cart → Pricing 700/min, without leaving the process"]
}

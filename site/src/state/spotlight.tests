import test_tabs { BrowserTab, css, open_tab, role, wait }

with test_tabs

fn lit_names(tab: BrowserTab) -> List<Text> { tab.texts(css(".tile:not(.dim) .name")) }

test "a row of the cuts picks out its boxes, for as long as it's pointed at" {
  tab = open_tab("/")
  tab.hover(css("#shared button"))
  expect lit_names(tab) == ["Checkout", "orders", "Refunds"]
  tab.hover(css("#operations button", showing: "Reserve stock"))
  expect lit_names(tab) == ["stock", "Inventory"]
  tab.hover(css("h1"))
  expect lit_names(tab).size == 20
}

test "a move's box ends up where its ghost was, and the ghost goes" {
  tab = open_tab("/")
  tab.click(role(:tab, "Moves"))
  tab.focus("Apply: move Pricing")
  ghost = css(".ghost-box text", text: "Pricing")
  spot = "{tab.attribute(ghost, "x") else "?"} {tab.attribute(ghost, "y") else "?"}"

  tab.press("enter")
  wait(1s)
  expect tab.attribute(css(".tile", showing: "Pricing"), "transform") == "translate({spot})"
  expect tab.count(css(".ghost-box")) == 0 and lit_names(tab).size == 20
}

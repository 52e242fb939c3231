import test_tabs { css, open_tab }

with test_tabs

test "a tab that once failed to save doesn't erase what another has saved since" {
  (first, second) = (open_tab("/"), open_tab("/"))
  first.set_storage_full(true)
  first.click("Add a table")
  first.set_storage_full(false)
  second.click("Add a module")
  second.type("Name", "Reviews")

  first.click("Add a table")
  expect second.is_visible("Reviews module")
  expect first.count(css(".tile")) == 22 and first.has_text(css("#notices"), "couldn't be saved")
}

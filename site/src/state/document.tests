import json
import test_tabs { BrowserTab, css, open_tab, role }
import ../driving { downloaded, figures, pick_from_menu, stored }
import ../rules/samples

with test_tabs

test "the page says so if what was saved can't be read" {
  tab = open_tab("/")
  tab.store(:local, "sketch", "not a sketch")
  tab.reload()
  expect tab.has_text(role(:alert), "can't be read")
}

test "what can't be read can be downloaded, just as it was saved" {
  text = each("not a sketch", "", " \{\"boxes\": [[1, \"Straße\r\n")
  tab = open_tab("/")
  tab.store(:local, "sketch", text)
  tab.reload()
  expect figures(tab) == ["7,188", "1", "1", "2"]
  tab.click("Download its text")
  expect downloaded(tab) == text
}

test "what can't be read is still what's downloaded once another tab has set it aside" {
  tab = open_tab("/")
  tab.store(:local, "sketch", "not a sketch")
  tab.store(:local, "sketch.unread", "not a sketch", is_heard: false)
  tab.store(:local, "sketch", json.encode(Sketch()), is_heard: false)
  tab.click("Download its text")
  expect downloaded(tab) == "not a sketch"
}

test "the page says so if it can't save, and keeps working" {
  tab = open_tab("/")
  tab.set_storage_full(true)
  tab.click("Add a table")
  expect tab.has_text(css("#notices"), "save")
  tab.click("Add a table")
  expect tab.count(css(".tile")) == 22
}

test "a tab that once failed to save doesn't erase what another has saved since" {
  (first, second) = (open_tab("/"), open_tab("/"))
  first.set_storage_full(true)
  first.click("Add a table")
  first.set_storage_full(false)
  second.click("Add a module")
  second.type("Name", "Reviews")

  first.click("Add a table")
  expect second.is_visible("Reviews module")
  expect first.count(css(".tile")) == 22 and first.has_text(css("#notices"), "couldn't be saved")
}

test "the last 200 changes can be undone, and no more" {
  set_time_limit(120s)
  tab = open_tab("/")
  tab.press_in("Cart module", "enter")
  for _ in 0..201 { tab.press("p") }
  for _ in 0..200 {
    expect not tab.is_disabled("Undo")
    tab.press("ctrl+z")
  }

  expect tab.is_disabled("Undo") and tab.is_checked("Pin it to this service")
}

type Edit = add | nudge | tidy | apply | undo | redo

fn make(tab: BrowserTab, change: Edit) {
  match change {
    :add => {
      tab.click("Add a module")
      tab.press("escape")
    }
    :nudge => {
      tab.press_in("Emails module", "enter")
      tab.press("left")
      tab.press("escape")
    }
    :tidy => tab.click("Tidy the layout")
    :apply => {
      tab.click(role(:tab, "Moves"))
      tab.click("Apply: move Inventory")
    }
    :undo => tab.press("ctrl+z")
    :redo => tab.press("ctrl+shift+z")
  }
}

// The tab has something to undo and something to redo.
fn open_with_history() -> BrowserTab {
  tab = open_tab("/")
  for change in [Edit.nudge, :nudge, :undo] { make(tab, change) }
  tab
}

// Saves a new table as another tab would, without this one hearing of it.
fn save_unheard(tab: BrowserTab) -> Int {
  var theirs = stored(tab)
  id = samples.add(edit theirs, "theirs", kind: :table)
  tab.store(:local, "sketch", json.encode(theirs), is_heard: false)
  id
}

test "no edit, and no Undo after it, erases work that this tab hasn't heard of" {
  tab = open_with_history()
  if each(false, true) {
    tab.set_storage_full(true)
    make(tab, :nudge)
    make(tab, :undo)
    tab.set_storage_full(false)
  }

  id = save_unheard(tab)
  for change in [Edit.all[each(0..Edit.all.size)], :undo, :undo] {
    make(tab, change)
    expect stored(tab).box_name(id) == "theirs"
  }
}

test "a sketch that replaces work that this tab hasn't heard of can be undone" {
  tab = open_with_history()
  id = save_unheard(tab)
  pick_from_menu(tab, "Start a blank sketch")
  tab.click("Replace it")
  expect stored(tab).boxes.is_empty()
  tab.click("Undo")
  expect stored(tab).box_name(id) == "theirs"
}

test "a nudge is made to the newest sketch, and can be undone" {
  tab = open_with_history()
  _ = save_unheard(tab)
  theirs = stored(tab)
  make(tab, :nudge)
  expect stored(tab) != theirs
  make(tab, :undo)
  expect stored(tab) == theirs
}

test "a move that was offered for an older sketch isn't made, and the page says so" {
  tab = open_with_history()
  id = save_unheard(tab)
  theirs = stored(tab)
  make(tab, :apply)
  expect stored(tab) == theirs and tab.is_visible("{theirs.box_name(id)} table")
  expect tab.is_visible("Another tab had changed the sketch, so that wasn't done.")
}

import test_tabs { BrowserTab, css, open_tab, role }
import ../driving { downloaded, figures, open_text, open_with, pick_from_menu, stored }
import ../example
import ../rules/samples
import ../rules/sketch { Name }
import ./files { file_of, is_asking, sketch_in, sketch_of }

with test_tabs

fn expect_refusal(tab: BrowserTab, text: Str, naming: Str) {
  before = stored(tab)
  open_text(tab, text)
  expect tab.has_text(css(".toast[data-kind=error]"), naming)
  expect not is_asking(tab) and stored(tab) == before and tab.is_disabled("Undo")
}

test "a file with a misspelled key, or with no ids left, is refused and nothing is asked" {
  first = open_tab("/", browser: "first")
  pick_from_menu(first, "Save to a file")
  (sound, damaged, key) = each(
    (`"wires"`, `"wirez"`, "wires"),
    (`"next_id": 27`, `"next_id": 9223372036854775807`, "next_id"),
  )
  expect downloaded(first).contains(sound)
  expect_refusal(
    open_with(sketch_of(:mine)),
    downloaded(first).replace(sound, damaged),
    naming: key,
  )
}

fn with_first_changed(text: Str, sound: Str, damaged: Str) -> Text {
  (before, some(after)) = text.cut_text(sound) else panic("the text has no {sound}")
  "{before}{damaged}{after}"
}

test "a file with one inner key misspelled or removed is refused, and the key is named" {
  (sound, damaged, key) = each(
    (`"home"`, `"hom"`, `.hom"`),
    (`"plan"`, `"pln"`, "pln"),
    (`,"is_pinned":true`, "", "is_pinned"),
    (`,"is_collapsed":false`, "", "is_collapsed"),
  )
  text = with_first_changed(file_of(example.shop()), sound, damaged)
  expect_refusal(open_with(Sketch()), text, naming: key)
}

test "a sketch that the browser has kept with a misspelled inner key can't be read" {
  text = with_first_changed(json.encode(example.shop()), `"home"`, `"hom"`)
  tab = open_tab("/")
  tab.store(:local, "sketch", text)
  tab.reload()
  expect tab.has_text(role(:alert), "can't be read")
  tab.click("Download its text")
  expect downloaded(tab) == text
}

fn wrapped(sketch: Str) -> Text { `{"service_boundary_sketch":` + sketch + "}" }

// The keys come from what the page writes, so that one that's added later is tried too.
test "a sketch that has lost any of its keys is refused, from a file or from the browser" {
  set_time_limit(120s)
  var tree =
    json.parse(json.encode(if each(true, false) { example.shop() } else { Sketch() })).tree()
  keys = tree.root().entries().list().map(member => "{member.name}")
  key = keys[each(0..keys.size)]
  value = tree.remove(key) else panic("it's one of the keys")
  match each("misspelled", "null") {
    "misspelled" => _ = tree.put(key.upper_ascii(), value)
    else => _ = tree.put(key, :null)
  }

  tab = open_with(sketch_of(:mine))
  expect_refusal(tab, wrapped(tree.json()), naming: key)

  tab.store(:local, "sketch", tree.json())
  tab.click("Download its text")
  expect downloaded(tab) == tree.json()
}

fn with_next_id(next_id: Int) -> Text {
  json.encode(sketch_of(:mine)).replace(`"next_id":2`, `"next_id":` + "{next_id}")
}

// Takes an id for a box, a service and an operation, and finds them all after a reload.
fn expect_room_to_work(tab: BrowserTab) {
  for button in ["Add a table", "Circle it alone", "Add a module"] { tab.click(button) }
  tab.type("Service", "New table")
  tab.click("Start an operation")
  tab.reload()
  expect tab.count(css(".tile.tinted")) == 2 and tab.count(css("#operations li")) == 1
  expect not tab.is_visible("Download its text")
}

test "a file opens just if its next_id is within the limit, and then leaves room to work" {
  limit = 9_000_000_000_000_000_000
  next_id = each(2, 1 << 31, 1 << 53, limit, limit + 1, Int.max_value() - 1, Int.max_value())
  tab = open_with(Sketch())
  if next_id > limit {
    return expect_refusal(tab, wrapped(with_next_id(next_id)), naming: "next_id")
  }

  open_text(tab, wrapped(with_next_id(next_id)))
  expect tab.is_visible("mine module")
  expect_room_to_work(tab)
}

test "a file that's saved after its next_id has passed the limit doesn't open again" {
  var sketch = sketch_in(wrapped(with_next_id(9_000_000_000_000_000_000)))
  _ = samples.add(edit sketch, "One more")
  expect (refusal_of(file_of(sketch)) else "It opened.").contains("next_id")
}

test "a sketch that the browser has kept with no ids left is treated as one that can't be read" {
  tab = open_tab("/")
  tab.store(:local, "sketch", with_next_id(Int.max_value() - each(0, 1, 1_000_000)))
  expect tab.is_visible("Download its text")
  tab.click("Add a table")
  expect tab.count(css(".tile")) == 21
}

test "a file from before there were plans opens with every wire direct, and the same figures" {
  older = file_of(example.shop()).replace(`,"plan":"direct"`, "")
  expect older.contains(`{"route":{"from":19,"to":20,"kind":"call"},"rate":45}`)
  tab = open_with(Sketch())
  open_text(tab, older)
  expect stored(tab).wires.count(wire => wire.plan == :direct) == 24
  expect figures(tab) == ["7,188", "1", "1", "2"]
}

test "a file is refused if an operation has both ends of an event" {
  // Only "Inventory writes stock" has this rate.
  text = file_of(example.shop()).replace(`260,"plan":"direct"`, `260,"plan":"decoupled"`)
  expect_refusal(open_with(sketch_of(:mine)), text, naming: "both ends in one operation")
}

type Harm = removed | nulled | misspelled | added

// Some JSON in which one key has come to harm.
data Damaged { tree: json.Tree, key: Text, harm: Harm }

// Every way to harm one key, at any depth, or to add one.
fn damaged_versions(tree: json.Tree) -> List<Damaged> {
  var found = List<Damaged>()
  match tree {
    :list(items) => for at, item in items {
      for inner in damaged_versions(item) {
        var changed = copy items
        changed[at] = inner.tree
        found.push(Damaged { ..inner, tree: :list(changed) })
      }
    }
    :object(fields) => {
      found.push(Damaged { tree: with_key(tree, "note", :bool(true)), key: "note", harm: :added })
      for at, key in fields.names {
        var rest = copy tree
        _ = rest.remove(key)
        value = fields.values[at]
        found.push(Damaged { tree: with_key(rest, "{key}s", value), key, harm: :misspelled })
        found.push(Damaged { tree: with_key(rest, key, :null), key, harm: :nulled })
        found.push(Damaged { tree: rest, key, harm: :removed })
        for inner in damaged_versions(value) {
          found.push(Damaged { ..inner, tree: with_key(tree, key, inner.tree) })
        }
      }
    }
    else => {}
  }

  found
}

fn with_key(take tree: json.Tree, key: Str, value: json.Tree) -> json.Tree {
  _ = tree.put(key, value)
  tree
}

fn refusal_of(text: Str) -> Text? {
  _ = sketch_in(text) catch problem { return problem.public_message() }
  none
}

test "a lost outer key is named first, then too large a next_id, and then other damage" {
  text = wrapped(with_next_id(Int.max_value())).replace(`"home"`, `"hom"`)
  expect refusal_of(text.replace(`"wires"`, `"wirez"`))
    == `"service_boundary_sketch.wires": is missing`
  expect refusal_of(text)
    == `"service_boundary_sketch.next_id": leaves too little room to add to the sketch`
  expect refusal_of(text.replace("{Int.max_value()}", "2"))
    == `"service_boundary_sketch.boxes[0][1].hom": is an unknown key`
}

// The keys come from what the page writes, so that one that's added later is tried too.
test "harm to any key at any depth is refused and named, unless a wire has only lost its plan" {
  var sketch = samples.crossed(are_collapsed: true)
  _ = sketch.add_operation("Sign in", [1, 2])
  for Damaged { tree, key, harm } in damaged_versions(json.parse(file_of(sketch)).tree()) {
    if key == "plan" and harm == :removed {
      expect sketch_in(tree.json()) == sketch
    } else {
      expect (refusal_of(tree.json()) else "It opened.").contains(key)
    }
  }

  for Damaged { tree, key, harm } in damaged_versions(json.parse(json.encode(sketch)).tree()) {
    is_sound = key == "plan" and harm == :removed
    expect read_kept(tree.json()) == if is_sound { some(sketch) } else { none }
  }
}

test "whatever the page saves opens as it was" (recipe: samples.Recipe, name: Name) {
  var sketch = recipe.build()
  sketch.rename_box(1, name)
  expect file_of(sketch_in(json.pretty(file_of(sketch)))) == file_of(sketch)
  expect read_kept(json.encode(sketch)) == sketch
}

test "a file is refused if one id has two boxes, or an entry has more than its id and its value" {
  text = file_of(samples.crossed(are_collapsed: false))
  twin = `[1,{"name":"Twin","kind":"module","spot":{"x":0,"y":0},"home":0,"is_pinned":false}]`
  (sound, damaged) = each((`"boxes":[`, `"boxes":[` + twin + ","), ("false}]", "false},5]"))
  expect refusal_of(with_first_changed(text, sound, damaged)) is not none
}

// The page with a sketch about as large as anyone could read.
import json
import random
import test_tabs { css, open_blank_tab, role }
import ./drawing/layout
import ./driving { figures, open_with, show_order, stored }
import ./rules/cuts
import ./rules/moves
import ./rules/sketch { Route, Sketch, Spot, WireKind }

// Twelve services of twelve boxes, where one wire in eight may go anywhere.
fn large_sketch() -> Sketch {
  var sketch = Sketch(), rng = random.new(7)
  ids = List.filled_by(
    144,
    at => sketch.add_box("Box {at}", if at % 3 == 2 { :table } else { :module }, Spot {
      x: 0,
      y: 0,
    }),
  )
  for group in ids.chunks(12) {
    _ = sketch.add_service("Service {group[0]}", 30 * group[0] / 12, group)
  }

  while sketch.wires.size < 400 {
    from = rng.below(144)
    to = if rng.below(8) == 0 { rng.below(144) } else { from / 12 * 12 + rng.below(12) }
    sketch.set_wire(
      Route { from: ids[from], to: ids[to], kind: WireKind.all[rng.below(3)] },
      rng.below(900),
    )
  }

  layout.arrange(edit sketch, ids)
  sketch
}

test "a large sketch opens, and its best move does what it says" with test_tabs {
  set_time_limit(120s)
  sketch = large_sketch()
  best = moves.suggest(sketch)[0]
  tab = open_blank_tab()
  tab.store(:local, "sketch", json.encode(sketch))
  tab.visit("/")
  expect tab.count(css(".tile")) == 144

  tab.click(role(:tab, "Moves"))
  tab.click(css(".move:first-child button"))
  expect figures(tab)[0] == best.score.traffic.with_commas()
}

// Forty services of ten boxes, whose wires go anywhere, so that they're all in one circle.
fn tangled_sketch() -> Sketch {
  var sketch = Sketch(), rng = random.new(7)
  ids = List.filled_by(400, at => {
    spot = Spot { x: at % 20 * 200, y: at / 20 * 120 }
    sketch.add_box("Box {at}", if at % 3 == 2 { :table } else { :module }, spot)
  })

  for group in ids.chunks(10) {
    _ = sketch.add_service("Service {group[0]}", group[0], group)
  }

  while sketch.wires.size < 1400 {
    (from, to) = (ids[rng.below(400)], ids[rng.below(400)])
    sketch.set_wire(Route { from, to, kind: WireKind.all[rng.below(3)] }, rng.below(900))
  }

  sketch
}

test "a circle of forty services with 1,400 wires is opened into forty steps" with test_tabs {
  set_time_limit(180s)
  tab = open_with(tangled_sketch())
  expect figures(tab)[3] == "40"
  show_order(tab)
  expect tab.has_text(css(".remedies small"), "may not be the smallest")
  tab.click(css(".remedies header button"))
  expect figures(tab)[3] == "0" and tab.count(css(".steps > li")) == 40
}

test "among 400 boxes, every other module is offered, and a merge loses no traffic" with test_tabs {
  set_time_limit(180s)
  sketch = tangled_sketch()
  call = sketch.wires.first_where(it => it.route.kind == :call) else panic("there's no call")
  tab = open_with(sketch)
  tab.press_in("{sketch.box_name(call.route.from)} module", "enter")
  tab.type("Merge into", "Box")
  expect tab.count(css("[role=option]")) == 266

  tab.type("Merge into", sketch.box_name(call.route.to))
  tab.press("enter")
  expect tab.value("Name") == sketch.box_name(call.route.to) and tab.count(css(".tile")) == 399
  expect cuts.total_rate(stored(tab).wires) == cuts.total_rate(sketch.wires) - call.rate
}

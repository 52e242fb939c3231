import ./model
import ./order
import ./samples { Recipe, add, circle, plan_wire, wire }
import ./sketch { monolith }

fn titles(sketch: Sketch, wires: [Wire]) -> List<Text> {
  wires.map(it => {
    "{sketch.box_name(it.route.from)} {it.route.kind.verb} {sketch.box_name(it.route.to)}"
  })
}

test "a wire beside fixed ones that make a circle is left alone" {
  var sketch = Sketch()
  ids = ["A", "B", "C", "D"].map(name => add(edit sketch, name))
  homes = ids.map(id => circle(edit sketch, "Service", [id]))
  for (from, to) in [(0, 1), (1, 2), (2, 0), (1, 0), (2, 3), (3, 0)] {
    wire(edit sketch, ids[from], :call, ids[to], 5)
  }

  for title in ["B calls C", "C calls D"] { plan_wire(edit sketch, title, :keep_direct) }
  plan_wire(edit sketch, "A calls B", :keep_direct)
  _ = sketch.add_operation("Post", [ids[0], ids[2]])
  opening = Opening.of(sketch, homes[each(0..4)])
  expect titles(sketch, opening.wires) == ["D calls A"]
  expect titles(sketch, opening.fixed) == ["A calls B", "B calls C", "C calls A"]
}

fn expect_sound_openings(sketch: Sketch) {
  for services in order.circles(order.extraction_order(sketch)) {
    opening = Opening.of(sketch, services[0])
    expect opening.wires.all(it => model.loose_wires(sketch, services).has(it))
    expect model.opens(sketch, services, opening.wires)
    for spared in opening.wires {
      expect not model.opens(sketch, services, opening.wires.filter(it => it != spared))
    }

    expect opening.fixed == model.knotted_wires(sketch, services)
    expect opening.after.wires == sketch.wires.map(it => if opening.wires.has(it) {
      Wire { ..it, plan: :decoupled }
    } else {
      it
    })

    expect Opening.of(opening.after, services[0]).wires.is_empty()
  }
}

test "a suggestion opens its circle as far as fixed wires allow, and has no wire to spare" (
  recipe: Recipe,
  seed: u16,
) {
  for sketch in [recipe.build(), samples.scattered(seed), samples.planned(seed)] {
    expect_sound_openings(sketch)
  }
}

test "so does one for a circle that's too large to search" {
  sketch = samples.ring(each(11, 16), 30, each(0..6))
  expect_sound_openings(sketch)
  expect not Opening.of(sketch, monolith).is_smallest
}

fn expect_the_least(sketch: Sketch) {
  opening = Opening.of(sketch, monolith)
  services = sketch.services.keys() + [monolith]
  expect opening.is_smallest and model.opens(sketch, services, opening.wires)
  expect (opening.wires.size, opening.wires.sum(it => Int(it.rate)))
    == model.least_to_open(sketch, services)
}

test "a small circle's suggestion has the fewest wires, and then the least traffic" (seed: u16) {
  expect_the_least(samples.ring(2 + seed % 4, 9, seed))
}

test "so does that of a circle of ten, counting the monolith" {
  expect_the_least(samples.ring(10, 8, each(0..20)))
}

test "one busy wire is suggested before two quiet ones" {
  var sketch = Sketch()
  ids = ["Cart", "Pay", "Refund"].map(name => add(edit sketch, name))
  billing = circle(edit sketch, "Billing", ids[1..])
  wire(edit sketch, ids[0], :call, ids[1], 1_000_000_000)
  for from in ids[1..] { wire(edit sketch, from, :call, ids[0], 0) }
  expect titles(sketch, Opening.of(sketch, billing).wires) == ["Cart calls Pay"]
}

test "a tie is settled the same way, whichever service is asked about and wire was drawn first" (
  seed: u16,
) {
  var sketch = samples.ring(2 + seed % 9, 6, seed)
  for it in copy sketch.wires { sketch.set_wire(it.route, 1) }
  var redrawn = copy sketch
  for it in reverse sketch.wires {
    redrawn.remove_wire(it.route)
    redrawn.set_wire(it.route, it.rate)
    redrawn.set_plan([it.route], it.plan)
  }

  expect Opening.of(redrawn, sketch.home(2)).wires.reversed() == Opening.of(sketch, monolith).wires
}

test "a large circle that one wire closes needs only that wire" {
  var sketch = Sketch()
  ids = List.filled_by(12, at => add(edit sketch, "B{at}"))
  for id in ids { _ = circle(edit sketch, "Service", [id]) }
  wire(edit sketch, ids[0], :call, ids[11], 900)
  for later in 1..12 {
    for earlier in 0..later { wire(edit sketch, ids[later], :call, ids[earlier], 1) }
  }

  expect titles(sketch, Opening.of(sketch, sketch.home(1)).wires) == ["B0 calls B11"]
}

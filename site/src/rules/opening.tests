import ./model
import ./order
import ./samples { Recipe, add, circle, plan_wire, wire }

fn titles(sketch: Sketch, wires: [Wire]) -> List<Text> {
  wires.map(it => {
    "{sketch.box_name(it.route.from)} {it.route.kind.verb} {sketch.box_name(it.route.to)}"
  })
}

test "a wire beside fixed ones that make a circle is left alone" {
  var sketch = Sketch()
  ids = ["A", "B", "C", "D"].map(name => add(edit sketch, name))
  homes = ids.map(id => circle(edit sketch, "Service", [id]))
  for (from, to) in [(0, 1), (1, 2), (2, 0), (1, 0), (2, 3), (3, 0)] {
    wire(edit sketch, ids[from], :call, ids[to], 5)
  }

  for title in ["B calls C", "C calls D"] { plan_wire(edit sketch, title, :keep_direct) }
  plan_wire(edit sketch, "A calls B", :keep_direct)
  _ = sketch.add_operation("Post", [ids[0], ids[2]])
  opening = Opening.of(sketch, homes[each(0..4)])
  expect titles(sketch, opening.wires) == ["D calls A"]
  expect titles(sketch, opening.fixed) == ["A calls B", "B calls C", "C calls A"]
}

fn expect_sound_openings(sketch: Sketch) {
  for services in order.circles(order.extraction_order(sketch)) {
    opening = Opening.of(sketch, services[0])
    expect opening.wires.all(it => model.loose_wires(sketch, services).has(it))
    expect model.opens(sketch, services, opening.wires)
    for spared in opening.wires {
      expect not model.opens(sketch, services, opening.wires.filter(it => it != spared))
    }

    expect opening.fixed == model.knotted_wires(sketch, services)
    expect opening.after.wires == sketch.wires.map(it => if opening.wires.has(it) {
      Wire { ..it, plan: :decoupled }
    } else {
      it
    })

    expect Opening.of(opening.after, services[0]).wires.is_empty()
  }
}

test "a suggestion opens its circle as far as fixed wires allow, and has no wire to spare" (
  recipe: Recipe,
  seed: u16,
) {
  for sketch in [recipe.build(), samples.scattered(seed), samples.planned(seed)] {
    expect_sound_openings(sketch)
  }
}

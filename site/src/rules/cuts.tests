import ./samples { Recipe, add, circle, wire }
import ./sketch { monolith }

test "circling a module cuts its calls, shares its table and splits its operation" {
  var sketch = Sketch()
  (cart, tax) = (add(edit sketch, "Cart"), add(edit sketch, "Tax"))
  carts = add(edit sketch, "carts", kind: :table)
  wire(edit sketch, cart, :call, tax, 20)
  wire(edit sketch, cart, :write, carts, 100)
  wire(edit sketch, tax, :write, carts, 300)
  pay = sketch.add_operation("Pay", [tax, carts])
  expect crossing_wires(sketch).is_empty() and shared_tables(sketch).is_empty()
  expect split_operations(sketch).is_empty()

  taxes = circle(edit sketch, "Taxes", [tax])
  expect crossing_wires(sketch).map(it => it.rate) == [300, 20]
  expect boundary_traffic(sketch) == Map.of([monolith, taxes], id => (id, 320))
  expect shared_tables(sketch)[carts].keys() == [monolith, taxes]
  expect split_operations(sketch) == [pay]
}

test "a table is shared just when two of its writers are apart" (recipe: Recipe) {
  sketch = recipe.build()
  for id, _ in sketch.boxes {
    writes = sketch.wires.filter(it => it.route.to == id and it.route.kind == :write)
    homes =
      writes.map(it => sketch.boxes[if it.plan == :decoupled { id } else { it.route.from }].home)
    expect shared_tables(sketch).has(id) == (homes.min() != homes.max())
  }
}

test "an operation is split just when two of its boxes are apart" (recipe: Recipe) {
  sketch = recipe.build()
  for id, operation in sketch.operations {
    homes = operation.members.map(member => sketch.boxes[member].home)
    expect split_operations(sketch).has(id) == (homes.min() != homes.max())
  }
}

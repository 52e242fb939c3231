import ../rules/samples { Recipe, add, circle }

test "each arrow points at its target, and is dashed only if all its wires are reads" (
  recipe: Recipe,
) {
  sketch = recipe.build()
  for arrow in Scene.of(sketch).arrows {
    expect frame_at(sketch, arrow.from).grown(0.1).contains(arrow.curve.start)
    expect frame_at(sketch, arrow.to).grown(2.1).contains(arrow.curve.tip)

    wires = links.wires_between(sketch, arrow.from, arrow.to)
    expect arrow.only_reads == wires.all(wire => wire.route.kind == :read)
    expect wires.all(wire => cuts.crosses(sketch, wire) == arrow.is_cut)
  }
}

test "a box that a boundary goes round, but that isn't in its service, is set apart" {
  var sketch = Sketch()
  ids = ["Left", "Middle", "Right", "Beyond"].map(name => add(edit sketch, name))
  _ = circle(edit sketch, "Ends", [ids[0], ids[2]])
  expect Scene.of(sketch).tiles.map(tile => tile.is_enclave) == [false, true, false, false]
}

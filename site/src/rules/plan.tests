import ./samples { Recipe }

test "the stages follow the order, and cut each crossing wire once" (recipe: Recipe) {
  sketch = recipe.build()
  all = stages(sketch)
  expect all.map(stage => stage.services) == order.extraction_order(sketch)

  cut = all.flat_map(stage => stage.newly_cut)
  crossing = cuts.crossing_wires(sketch)
  expect cut.size == crossing.size and crossing.all(wire => cut.has(wire))
  expect all.all(stage => stage.strands.is_empty() == (stage.services.size == 1))
}

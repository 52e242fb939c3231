import ../rules/samples { Recipe }

test "arranging moves only the free boxes, and covers none" (recipe: Recipe) {
  before = recipe.build()
  free = before.boxes.keys().filter(id => not before.is_pinned(id))
  var sketch = copy before
  arrange(edit sketch, free)

  frames = scene.frames_of(sketch, sketch.boxes.keys())
  expect frames.all(frame => frames.count(other => other.overlaps(frame)) == 1)
  for id, box in before.boxes {
    expect sketch.home(id) == box.home and (free.has(id) or sketch.boxes[id] == box)
  }
}

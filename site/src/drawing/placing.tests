import ../rules/samples { Recipe }
import ../rules/score { Score }
import ./layout

fn frames_except(sketch: Sketch, id: BoxId) -> List<Frame> {
  scene.frames_of(sketch, sketch.boxes.keys().filter(other => other != id))
}

test "a move's boxes land on free spots, and no other box changes" (recipe: Recipe) {
  sketch = recipe.build()
  for suggestion in moves.suggest(sketch).first_items(2) {
    moved = carried_out(sketch, suggestion.move)
    expect Score.of(moved) == suggestion.score
    for id, box in moved.boxes {
      if not suggestion.move.boxes.has(id) {
        expect box == sketch.boxes[id]
        continue
      }

      expect not frames_except(moved, id)
        .any(it => it.overlaps(scene.box_frame(Point.of(box.spot))))
    }
  }
}

test "boxes that are added at one point don't cover each other" {
  var sketch = Sketch()
  for _ in 0..30 {
    id = sketch.add_box("Box", :module, spot_near(sketch, Point { x: 0.0, y: 0.0 }))
    frame = scene.box_frame(Point.of(sketch.boxes[id].spot))
    expect not frames_except(sketch, id).any(it => it.overlaps(frame))
  }
}

fn covers_a_card(sketch: Sketch, ids: [BoxId]) -> Bool {
  drawn = scene.Scene.of(sketch)
  shown = scene.frames_of(sketch, ids.filter(id => drawn.tiles.any(tile => tile.id == id)))
  shown.any(frame => drawn.cards.any(card => card.frame.overlaps(frame)))
}

test "no box that's tidied, added or moved is put on a collapsed service" (seed: u16) {
  var sketch = samples.scattered(seed)
  free = sketch.boxes.keys().filter(id => not sketch.is_pinned(id))
  layout.tidy(edit sketch)
  expect not covers_a_card(sketch, free)

  for card in scene.Scene.of(sketch).cards {
    var added = copy sketch
    id = added.add_box("New", :module, spot_near(sketch, card.frame.center))
    expect not covers_a_card(added, [id])
  }

  for it in moves.suggest(sketch) {
    expect not covers_a_card(carried_out(sketch, it.move), it.move.boxes)
  }
}

test "no card has to give way to a box that's added or pasted" (seed: u16) {
  sketch = samples.crowded(seed)
  before = card_places.of(sketch)
  for _, place in before {
    var added = copy sketch
    _ = added.add_box("New", :module, spot_near(sketch, place))
    expect card_places.of(added) == before

    var pasted = copy sketch
    layout.arrange(edit pasted, [pasted.add_box("New", :module, place.spot())])
    expect card_places.of(pasted) == before
  }
}

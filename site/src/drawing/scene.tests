import ../rules/samples { Recipe, add, circle }

test "each arrow points at its target, and looks like a read or an event only if all its wires are" (
  recipe: Recipe,
) {
  sketch = recipe.build()
  places = card_places.of(sketch)
  for arrow in Scene.of(sketch).arrows {
    expect frame_at(sketch, places, arrow.from).grown(0.1).contains(arrow.curve.start)
    expect frame_at(sketch, places, arrow.to).grown(2.1).contains(arrow.curve.tip)

    wires = links.wires_between(sketch, arrow.from, arrow.to)
    expect arrow.only_reads == wires.all(wire => wire.route.kind == :read)
    expect arrow.is_decoupled == wires.all(wire => wire.plan == :decoupled)
    expect wires.all(wire => cuts.crosses(sketch, wire) == arrow.is_cut)
  }
}

test "a box that a boundary goes round, but that isn't in its service, is set apart" {
  var sketch = Sketch()
  ids = ["Left", "Middle", "Right", "Beyond"].map(name => add(edit sketch, name))
  _ = circle(edit sketch, "Ends", [ids[0], ids[2]])
  expect Scene.of(sketch).tiles.map(tile => tile.is_enclave) == [false, true, false, false]
}

// The middle of the boxes that a card hides.
fn usual_place(sketch: Sketch, card: Card) -> Frame {
  spots = sketch.boxes.values().filter(box => box.home == card.id).map(box => Point.of(box.spot))
  Frame { ..card.frame, center: Frame.around(spots)?.center else panic("a card hides a box") }
}

// All that's drawn, apart from this card.
fn frames_besides(drawn: Scene, card: Card) -> List<Frame> {
  drawn.tiles.map(tile => box_frame(Point.of(tile.box.spot)))
    + drawn.cards.filter(other => other.id != card.id).map(other => other.frame)
}

test "a card overlaps nothing, and is in its usual place if that's free, or else near it" (
  seed: u16,
) {
  sketch = samples.crowded(seed)
  drawn = Scene.of(sketch)
  for card in drawn.cards {
    (usual, others) = (usual_place(sketch, card), frames_besides(drawn, card))
    expect not others.any(other => other.overlaps(card.frame))

    // No mark or badge reaches this far.
    if not others.any(other => other.overlaps(usual.grown(26.0))) { expect card.frame == usual }

    // No spot that's straight up, down or across is free and much nearer.
    for nearer in 0
        ..card.frame.center.distance_to(usual.center).to_int_clamped(0, 9999) - 170 by 10 {
      for (x, y) in [(0, nearer), (0, -nearer), (nearer, 0), (-nearer, 0)] {
        spot = Frame { ..usual, center: usual.center.plus(Point { x: F64(x), y: F64(y) }) }
        expect others.any(other => other.overlaps(spot.grown(36.0)))
      }
    }
  }
}

test "the whole view and the arrows go by where each card is drawn" (seed: u16) {
  sketch = samples.crowded(seed)
  drawn = Scene.of(sketch)
  for card in drawn.cards {
    expect card.frame.corners().all(corner => whole_view(sketch).contains(corner))
    for arrow in drawn.arrows {
      if arrow.from == :service(card.id) {
        expect card.frame.grown(0.1).contains(arrow.curve.start)
      }

      if arrow.to == :service(card.id) { expect card.frame.grown(2.1).contains(arrow.curve.tip) }
    }
  }
}

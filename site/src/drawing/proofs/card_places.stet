part of card_places

// One frame is the other with a margin round it.
spec fn surrounds(outer: Frame, inner: Frame) -> Bool {
  identical(outer.center, inner.center)
    and 0.0 <= inner.width <= outer.width <= 1000.0
    and 0.0 <= inner.height <= outer.height <= 1000.0
}

spec fn covers(taken: [Frame], frame: Frame) -> Bool {
  any it in taken { surrounds(it, frame) }
}

spec fn covers_boxes(taken: [Frame], sketch: Sketch, ids: [BoxId]) -> Bool {
  every id, box in sketch.boxes {
    if ids.has(id) and not links.is_hidden(sketch, id) {
      covers(taken, box_frame(Point.of(box.spot)))
    }
  }
}

spec fn is_free(taken: [Frame], place: Point) -> Bool {
  every frame: Frame {
    if covers(taken, frame) { are_apart(frame, card_frame(place)) }
  }
}

// Frames that don't overlap with their margins don't overlap without them.
proof fn margins_keep_apart(taken: [Frame], place: Point, wanted: Frame) {
  claim if surrounds(wanted, card_frame(place)) and every it in taken { not it.overlaps(wanted) } {
    is_free(taken, place)
  }

  prove every frame: Frame {
    every it in taken {
      if surrounds(wanted, card_frame(place)) and surrounds(it, frame) and not it.overlaps(wanted) {
        not frame.overlaps(card_frame(place))
      }
    }
  } by {
    prove frame.width + card_frame(place).width <= it.width + wanted.width
    prove frame.height + card_frame(place).height <= it.height + wanted.height
  }
}

import ../example
import ../rules/samples

fn boxes_of(drawn: Scene) -> List<Frame> {
  drawn.tiles.map(tile => scene.box_frame(Point.of(tile.box.spot)))
}

test "a label that has nothing in its way is at the middle of its arrow, or atop its boundary" {
  drawn = Scene.of(example.shop())
  cut = drawn.arrows.filter(arrow => arrow.is_cut)
  labels = Labels.of(drawn, cut)
  expect drawn.regions.all(it => labels.names[it.id].center == it.outline.crown())
  expect cut.all(
    it => labels.rates[(it.from, it.to)].center == it.curve.label_point(boxes_of(drawn))
  )
}

test "no label covers a card, and a rate covers something else only if there's no room nearby" (
  seed: u16,
) {
  drawn = Scene.of(samples.crowded(seed))
  labels = Labels.of(drawn, drawn.arrows)
  all = labels.names.values() + labels.rates.values()
  expect all.size == drawn.regions.size + drawn.arrows.size
  expect not all.any(frame => drawn.cards.any(card => card.frame.overlaps(frame)))

  shapes = boxes_of(drawn) + drawn.cards.map(card => card.frame)
  taken = shapes + drawn.tiles.filter_map(scene.badge_frame) + all
  var earlier = copy shapes
  for (from, to), frame in labels.rates {
    covers_something = earlier.any(other => other.overlaps(frame))
    earlier.push(frame)
    if not covers_something { continue }

    // No gap that's much larger than the label is within 80 of its usual place.
    arrow = drawn.arrows.first_where(it => it.from == from and it.to == to) else panic("it's drawn")
    usual = arrow.curve.label_point(shapes)
    for x in -80..=80 by 20 {
      for y in -80..=80 by 20 {
        gap = Frame { ..frame, center: usual.plus(Point { x: F64(x), y: F64(y) }) }.grown(30.0)
        expect taken.any(other => other != frame and other.overlaps(gap))
      }
    }
  }
}

test "the rates of cut arrows hold still when others are shown" (seed: u16) {
  drawn = Scene.of(samples.crowded(seed))
  all = Labels.of(drawn, drawn.arrows)
  cut = Labels.of(drawn, drawn.arrows.filter(arrow => arrow.is_cut))
  expect cut.names == all.names and cut.rates.all((ends, frame) => all.rates[ends] == frame)
}

test "a crowd has room for just what overlaps none of its frames" (
  corners: List<(i8, i8, u8, u8)>,
) {
  frames = corners.map(((x, y, width, height)) => Frame {
    center: Point { x: 3.0 * F64(x), y: 3.0 * F64(y) },
    width: F64(width),
    height: F64(height),
  })

  var crowd = Crowd()
  for at, frame in frames {
    expect crowd.has_room_for(frame) == not frames[..at].any(other => other.overlaps(frame))
    crowd.add(frame)
  }
}

// Slides the boxes to their new spots after a change that moves them, so that the eye can follow.
import ../drawing/geometry { Point }
import ../rules/sketch { Sketch }
import ./document
import ./pointer

const duration_ms = 320.0

var start: Sketch? = none
var progress = 0.0

// The sketch as the canvas draws it.
pub live shown = if pointer.underway is none and @start is some(from) {
  part_way(from, document.current, 1.0 - (1.0 - @progress).powi(3))
} else {
  pointer.preview
}

fn part_way(from: Sketch, to: Sketch, share: F64) -> Sketch {
  var between = copy to
  for id, box in to.boxes {
    origin = from.boxes.get(id)?.spot else continue
    between.place(id, Point.of(origin).toward(Point.of(box.spot), share).spot())
  }

  between
}

// Call this just before the change.
pub action begin() {
  restart if running

  if Window.matches_media("(prefers-reduced-motion: reduce)") { return }
  (@start, @progress) = (@shown, 0.0)
  first_frame = await Window.next_frame()
  while @progress < 1.0 {
    now = await Window.next_frame()
    @progress = min((now - first_frame) / duration_ms, 1.0)
  }

  @start = none
}

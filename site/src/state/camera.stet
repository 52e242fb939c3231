// Which part of the sketch is in view. It's kept as the canvas's viewBox, so the browser fits it to
// the window, and nothing has to be measured.
import extra/gestures { Motion, Placement }
import ../drawing/geometry { Frame, Point }
import ../drawing/scene
import ../rules/sketch { BoxId }
import ./document

const narrowest = 200.0
const widest = 20_000.0

// This is none for as long as the view follows the whole sketch.
var chosen: Frame? = none

pub live frame = @chosen else scene.whole_view(document.current)

pub fn fit() { @chosen = none }

// Stops the view from following the sketch, so that a box stays where it's dropped.
pub fn hold() { @chosen = @frame }

// Shows everything if any of these boxes is out of view.
pub fn bring_into_view(ids: [BoxId]) {
  frames = ids
    .filter(id => document.current.boxes.has(id))
    .map(id => scene.frame_for(document.current, id))
  if not frames.all(it => @frame.grown(-40.0).contains(it.center)) { fit() }
}

// Pans to a point that's out of view, and keeps the zoom.
pub fn pan_to(point: Point) {
  if not @frame.grown(-20.0).contains(point) { @chosen = Frame { ..@frame, center: point } }
}

pub fn zoom(factor: F64) {
  limited = factor.clamp(min(@frame.width / widest, 1.0), max(@frame.width / narrowest, 1.0))
  @chosen = Frame { ..@frame, width: @frame.width / limited, height: @frame.height / limited }
}

pub fn point_under(event: PointerEvent) -> Point {
  (x, y) = placement(event).point_under(event.x, event.y)
  Point { x, y }
}

// Pans and zooms with a motion that came from this event on the canvas.
pub fn follow(motion: Motion, event: PointerEvent) {
  var place = placement(event)
  place.follow(motion, min_scale: event.width / widest, max_scale: event.width / narrowest)
  (x, y) = place.point_under(event.width / 2.0, event.height / 2.0)
  @chosen = Frame {
    center: Point { x, y },
    width: event.width / place.scale,
    height: event.height / place.scale,
  }
}

fn placement(event: PointerEvent) -> Placement {
  scale = min(event.width / @frame.width, event.height / @frame.height)
  Placement {
    x: event.width / 2.0 - @frame.center.x * scale,
    y: event.height / 2.0 - @frame.center.y * scale,
    scale,
  }
}

// The shape of an arrow from one frame to another.
import ./geometry { Frame, Point }

const head_length = 11.0

pub data Curve { start: Point, bend: Point, tip: Point }

// Every arrow bows to its left, so two that run opposite ways don't cover each other.
pub fn Curve.between(from: Frame, to: Frame) -> Curve {
  (near, far) = (from.edge_toward(to.center), to.edge_toward(from.center))
  bow = min(8.0 + near.distance_to(far) * 0.08, 36.0)
  bend = near.toward(far, 0.5).plus(from.center.heading_to(to.center).turned_left().times(bow))
  Curve { start: from.edge_toward(bend), bend, tip: to.grown(2.0).edge_toward(bend) }
}

pub fn Curve.middle(self) -> Point { @start.toward(@tip, 0.5).toward(@bend, 0.5) }

// The line stops inside the head, so that a thick one doesn't blunt the tip.
pub fn Curve.line(self) -> Text {
  end = @tip.plus(@tip.heading_to(@bend).times(head_length - 2.0))
  "M{@start.svg()}Q{@bend.svg()} {end.svg()}"
}

pub fn Curve.head(self) -> Text {
  backward = @tip.heading_to(@bend)
  (base, wing) = (@tip.plus(backward.times(head_length)), backward.turned_left().times(5.5))
  "M{@tip.svg()}L{base.plus(wing).svg()}L{base.minus(wing).svg()}Z"
}

test "an arrow runs from edge to edge, apart from the one that comes back" {
  left = Frame { center: Point { x: 0.0, y: 0.0 }, width: 100.0, height: 40.0 }
  right = Frame { ..left, center: Point { x: 300.0, y: 0.0 } }
  (there, back) = (Curve.between(left, right), Curve.between(right, left))
  expect there.start.x.is_near(50.0, 0.01) and there.tip.x.is_near(248.0, 0.01)
  expect there.middle().distance_to(back.middle()) > 24.0
  expect Curve.between(left, left).middle().x.is_finite()
}

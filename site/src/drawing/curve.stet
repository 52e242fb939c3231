// The shape of an arrow from one frame to another.
import ./geometry { Frame, Point }

const head_length = 11.0

pub data Curve { start: Point, bend: Point, tip: Point }

// Every arrow bows to its left, so two that run opposite ways don't cover each other.
pub fn Curve.between(from: Frame, to: Frame) -> Curve {
  (near, far) = (from.edge_toward(to.center), to.edge_toward(from.center))
  bow = min(8.0 + near.distance_to(far) * 0.08, 36.0)
  bend = near.toward(far, 0.5).plus(from.center.heading_to(to.center).turned_left().times(bow))
  Curve { start: from.edge_toward(bend), bend, tip: to.grown(2.0).edge_toward(bend) }
}

fn Curve.at(self, share: F64) -> Point {
  @start.toward(@bend, share).toward(@bend.toward(@tip, share), share)
}

// Where the arrow's label goes, which is as near its middle as it can be without covering a box.
pub fn Curve.label_point(self, boxes: [Frame]) -> Point {
  share = [0.5, 0.38, 0.62, 0.26, 0.74].first_where(it => {
    label = Frame { center: @at(it), width: 44.0, height: 20.0 }
    not boxes.any(box => box.overlaps(label))
  })

  @at(share else 0.5)
}

// Other places for a label, from the middle of the arrow toward both of its ends.
pub fn Curve.points_from_middle(self) -> List<Point> {
  List.filled_by(21, at => @at(0.5 + 0.04 * F64(if at % 2 == 0 { at / 2 } else { -(at + 1) / 2 })))
}

// The line stops inside the head, so that a thick one doesn't blunt the tip.
pub fn Curve.line(self) -> Text {
  end = @tip.plus(@tip.heading_to(@bend).times(head_length - 2.0))
  "M{@start.svg()}Q{@bend.svg()} {end.svg()}"
}

pub fn Curve.head(self) -> Text {
  backward = @tip.heading_to(@bend)
  (base, wing) = (@tip.plus(backward.times(head_length)), backward.turned_left().times(5.5))
  "M{@tip.svg()}L{base.plus(wing).svg()}L{base.minus(wing).svg()}Z"
}

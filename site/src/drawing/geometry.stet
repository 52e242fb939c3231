// Points and rectangles on the canvas, where y grows downward.
import ../rules/sketch { Spot, max_coordinate }

pub data Point { x: F64, y: F64 }

pub fn Point.of(spot: Spot) -> Point { Point { x: F64(spot.x), y: F64(spot.y) } }

pub fn Point.spot(self) -> Spot {
  Spot {
    x: @x.round().to_int_clamped(low: -max_coordinate, high: max_coordinate),
    y: @y.round().to_int_clamped(low: -max_coordinate, high: max_coordinate),
  }
}

pub fn Point.plus(self, other: Point) -> Point { Point { x: @x + other.x, y: @y + other.y } }
pub fn Point.minus(self, other: Point) -> Point { Point { x: @x - other.x, y: @y - other.y } }
pub fn Point.times(self, factor: F64) -> Point { Point { x: @x * factor, y: @y * factor } }
pub fn Point.length(self) -> F64 { (@x * @x + @y * @y).sqrt() }
pub fn Point.distance_to(self, other: Point) -> F64 { @minus(other).length() }

pub fn Point.toward(self, other: Point, share: F64) -> Point {
  @plus(other.minus(self).times(share))
}

// A step of one unit toward the other point. If they're the same, it goes to the right.
pub fn Point.heading_to(self, other: Point) -> Point {
  distance = @distance_to(other)
  if distance < 0.001 { Point { x: 1.0, y: 0.0 } } else { other.minus(self).times(1.0 / distance) }
}

pub fn Point.turned_left(self) -> Point { Point { x: @y, y: -@x } }

// The point as SVG's paths and transforms write it.
pub fn Point.svg(self) -> Text { "{@x.round_to(1)} {@y.round_to(1)}" }

pub data Frame { center: Point, width: F64, height: F64 }

pub fn Frame.around(points: [Point]) -> Frame? {
  (xs, ys) = (points.map(point => point.x), points.map(point => point.y))
  (low, high) =
    (Point { x: try xs.min(), y: try ys.min() }, Point { x: try xs.max(), y: try ys.max() })
  Frame { center: low.toward(high, 0.5), width: high.x - low.x, height: high.y - low.y }
}

pub fn Frame.left(self) -> F64 { @center.x - @width / 2.0 }
pub fn Frame.top(self) -> F64 { @center.y - @height / 2.0 }

pub fn Frame.grown(self, margin: F64) -> Frame {
  Frame { ..self, width: @width + 2.0 * margin, height: @height + 2.0 * margin }
}

pub fn Frame.corners(self) -> List<Point> {
  [(0.0, 0.0), (1.0, 0.0), (1.0, 1.0), (0.0, 1.0)].map(((across, down)) => {
    Point { x: @left() + across * @width, y: @top() + down * @height }
  })
}

pub fn Frame.contains(self, point: Point) -> Bool {
  @overlaps(Frame { center: point, width: 0.0, height: 0.0 })
}

pub fn Frame.overlaps(self, other: Frame) -> Bool {
  apart = @center.minus(other.center)
  apart.x.abs() * 2.0 <= @width + other.width and apart.y.abs() * 2.0 <= @height + other.height
}

// Where a line from the center toward this point leaves the frame.
pub fn Frame.edge_toward(self, point: Point) -> Point {
  heading = @center.heading_to(point)
  reach = max(heading.x.abs() / @width, heading.y.abs() / @height)
  @center.plus(heading.times(0.5 / reach))
}

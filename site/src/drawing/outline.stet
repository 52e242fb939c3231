// The loop that someone draws by hand, and the tidy boundary that's drawn in its place.
import math
import ./geometry { Frame, Point }

// How far a boundary stands off from the corners of its boxes.
const clearance = 26.0

// A rubber band round some frames. Its corners go clockwise.
pub type Outline { corners: List<Point>, bounds: Frame? }

pub fn Outline.around(frames: [Frame]) -> Outline {
  points = frames.flat_map(frame => frame.corners()).sorted_by(point => (point.x, point.y))
  Outline {
    corners: half_hull(points) + half_hull(points.reversed()),
    bounds: Frame.around(points),
  }
}

// One side of a convex hull, without its last corner, by Andrew's monotone chain.
fn half_hull(sorted: [Point]) -> List<Point> {
  var chain = List<Point>()
  for point in sorted {
    while chain.last_items(2) is [a, b] and not turns_right(a, b, point) { chain.pop() }
    chain.push(point)
  }

  chain.pop()
  chain
}

fn turns_right(a: Point, b: Point, c: Point) -> Bool {
  (b.x - a.x) * (c.y - a.y) > (b.y - a.y) * (c.x - a.x)
}

fn sides(corners: [Point]) -> List<(Point, Point)> {
  List.filled_by(corners.size, at => (corners[at], corners[(at + 1) % corners.size]))
}

// Whether a loop goes round a point. A loop that was left open is closed by a straight line, and
// one that overshoots still holds what it has gone round twice.
pub fn encloses(corners: [Point], point: Point) -> Bool {
  windings = sides(corners).sum(((from, to)) => {
    if (from.y <= point.y) == (to.y <= point.y) { return 0 }
    (upper, lower, direction) = if from.y < to.y { (from, to, 1) } else { (to, from, -1) }
    if turns_right(upper, lower, point) { direction } else { 0 }
  })

  windings != 0
}

// Whether a point is inside the boundary as it's drawn, or no further outside than `slack`.
pub fn Outline.contains(self, point: Point, slack: F64 = 0.0) -> Bool {
  if not (@bounds else return false).grown(clearance + slack).contains(point) { return false }
  encloses(@corners, point)
    or sides(@corners).any(((from, to)) => distance_to_side(point, from, to) <= clearance + slack)
}

fn distance_to_side(point: Point, from: Point, to: Point) -> F64 {
  (heading, offset) = (from.heading_to(to), point.minus(from))
  along = (heading.x * offset.x + heading.y * offset.y).clamp(0.0, from.distance_to(to))
  point.distance_to(from.plus(heading.times(along)))
}

// The area inside the boundary as it's drawn: the band's own, a strip along each side, and the
// rounded corners, which together make a circle.
pub fn Outline.area(self) -> F64 {
  band = sides(@corners).sum(((from, to)) => from.x * to.y - to.x * from.y) / 2.0
  strips = sides(@corners).sum(((from, to)) => from.distance_to(to)) * clearance
  band + strips + math.pi * clearance * clearance
}

// The middle of the boundary's top side, where its name goes.
pub fn Outline.crown(self) -> Point {
  top = @corners.map(corner => corner.y).min() else panic("an outline goes round something")
  highest = @corners.filter(corner => corner.y == top)
  Point { x: highest.sum(corner => corner.x) / F64(highest.size), y: top - clearance }
}

// The boundary as an SVG path, with each side pushed outward, and arcs between them.
pub fn Outline.path(self) -> Text {
  pushed = sides(@corners).map(((from, to)) => {
    outward = from.heading_to(to).turned_left().times(clearance)
    (from.plus(outward), to.plus(outward))
  })

  (_, last) = pushed.last() else return ""
  pieces = pushed.map(((from, to)) => "A{clearance} {clearance} 0 0 1 {from.svg()}L{to.svg()}")
  "M{last.svg()}{pieces.join("")}Z"
}

// What a drag across the canvas does to a sketch. The page applies a gesture to a copy while it's
// under way, and to the sketch itself when it ends, so what's previewed is what happens.
import ../drawing/card_places { Places }
import ../drawing/geometry { Point }
import ../drawing/outline { Outline }
import ../drawing/scene
import ../rules/links
import ../rules/sketch { BoxId, Route, ServiceId, Sketch, can_wire, monolith }
import ./naming
import ./subject { Subject }

// How far a box can stretch its service's boundary before it breaks away.
const stretch = 150.0

pub const first_rate = 100

pub type Intent = carry_box(BoxId) | carry_service(ServiceId) | circle | tie | wire(from: BoxId)

pub data Gesture { intent: Intent, trail: List<Point> } where trail.size > 0

pub fn Gesture.end(self) -> Point { @trail[@trail.size - 1] }

fn Gesture.offset(self) -> Point { @end().minus(@trail[0]) }

// Where the cards are drawn while the gesture is under way. Only one that's being carried moves,
// since a card that gave way to a box couldn't have the box dropped on it.
pub fn Gesture.held_cards(self, sketch: Sketch) -> Places {
  var places = card_places.of(sketch)
  if @intent is :carry_service(id) and places.has(id) { places[id] = places[id].plus(@offset()) }
  places
}

// Each pinned box is still pinned, and in the service that it was in.
spec fn keeps_pins(before: Sketch, now: Sketch) -> Bool {
  every id, box in before.boxes {
    if box.is_pinned { now.is_pinned(id) and now.home(id) == box.home }
  }
}

// Returns what the gesture has made, if anything.
pub fn Gesture.apply(self, edit sketch: Sketch) -> Subject? {
  claim keeps_pins(old sketch, sketch)

  match @intent {
    :carry_box(id) => carry_box(edit sketch, id, @offset())
    :carry_service(id) => carry_service(edit sketch, id, @offset())
    :circle => return circle(edit sketch, @enclosed(sketch))
    :tie => if @enclosed(sketch).size > 1 { return tie(edit sketch, @enclosed(sketch)) }
    :wire(from) => return wire(edit sketch, from, try box_under(sketch, @end()))
  }

  none
}

// The boxes inside the loop. Going round a collapsed service takes in all of its boxes.
pub fn Gesture.enclosed(self, sketch: Sketch) -> List<BoxId> {
  places = card_places.of(sketch)
  sketch.boxes.keys().filter(id => {
    outline.encloses(@trail, scene.frame_at(sketch, places, links.end_of(sketch, id)).center)
  })
}

pub fn shift(edit sketch: Sketch, id: BoxId, offset: Point) {
  spot = Point.of(sketch.boxes.get(id)?.spot else return).plus(offset).spot()
  sketch.place(id, spot)
}

fn carry_box(edit sketch: Sketch, id: BoxId, offset: Point) {
  start = Point.of(sketch.boxes.get(id)?.spot else return)
  home = home_at(sketch, sketch.home(id), start.plus(offset))
  shift(edit sketch, id, offset)
  sketch.assign([id], home)
}

// A card that had given way takes its boxes with it, so that its usual place is where it's dropped.
fn carry_service(edit sketch: Sketch, id: ServiceId, offset: Point) {
  lead = match card_places.of(sketch).get(id) {
    some(place) => place.minus(card_places.usual(sketch, id))
    none => Point { x: 0.0, y: 0.0 }
  }

  for member in sketch.members(id) { shift(edit sketch, member, lead.plus(offset)) }
}

// The service that a box belongs to once it's dropped, by the cards and the boundaries as they were
// at the start. A card is drawn over the boundaries, so it comes first. Next is the smallest
// boundary, and of equal ones the box's own, and then the newest.
fn home_at(sketch: Sketch, home: ServiceId, point: Point) -> ServiceId {
  for id, place in card_places.of(sketch) {
    if scene.card_frame(place).contains(point) { return id }
  }

  outlines = boundaries(sketch)
  around = outlines.keys().filter(id => outlines[id].contains(point))
  if around.min_by(id => (outlines[id].area(), id != home, -id)) is some(id) { return id }

  if home == monolith or sketch.members(home).size == 1 { return home }
  if outlines.get(home)?.contains(point, slack: stretch) == true { home } else { monolith }
}

fn boundaries(sketch: Sketch) -> Map<ServiceId, Outline> {
  drawn = sketch.services.filter((_, service) => not service.is_collapsed).keys()
  Map.of(drawn, id => (id, Outline.around(scene.frames_of(sketch, sketch.members(id)))))
}

// Makes these boxes one service. If they include the whole of a service, that one grows.
pub fn circle(edit sketch: Sketch, ids: [BoxId]) -> Subject? {
  claim keeps_pins(old sketch, sketch)

  homes = Set.of(ids.map(id => sketch.home(id))).keys()
  whole = homes.filter(home => home != monolith and sketch.members(home).all(id => ids.has(id)))
  if copy whole.max_by(home => sketch.members(home).size) is some(largest) {
    sketch.assign(ids, largest)
    return :service(largest)
  }

  if ids.all(id => sketch.is_pinned(id)) { return none }
  :service(try sketch.add_service(naming.for_service(sketch, ids), naming.rarest_hue(sketch), ids))
}

pub fn tie(edit sketch: Sketch, ids: [BoxId]) -> Subject {
  :operation(
    sketch.add_operation(naming.unused("New operation", naming.operation_names(sketch)), ids)
  )
}

fn box_under(sketch: Sketch, point: Point) -> BoxId? {
  sketch.boxes.keys().last_where(id => {
    links.end_of(sketch, id) == :box(id)
      and scene.box_frame(Point.of(sketch.boxes[id].spot)).grown(8.0).contains(point)
  })
}

// The wire follows the data, so one that's drawn from a table to a module is a read.
fn wire(edit sketch: Sketch, from: BoxId, to: BoxId) -> Subject? {
  routes = [
    Route { from, to, kind: :call },
    Route { from, to, kind: :write },
    Route { from: to, to: from, kind: :read },
  ]
  route = copy try routes.first_where(it => can_wire(sketch.boxes, it))
  if not sketch.wires.any(it => it.route == route) { sketch.set_wire(route, first_rate) }
  Subject.of(sketch, route)
}

// Everything that the canvas draws for a sketch, worked out as plain values.
import ../rules/cuts
import ../rules/links { End }
import ../rules/order
import ../rules/sketch { Box, BoxId, Service, ServiceId, Sketch }
import ./curve { Curve }
import ./geometry { Frame, Point }
import ./outline { Outline }

pub const box_width = 128.0
pub const box_height = 42.0
pub const card_width = 184.0
pub const card_height = 96.0

pub type Tie = untied | whole | split

pub data Tile {
  key id: BoxId,
  box: Box,
  hue: Int?,
  writers: Int,  // How many services write a shared table, or else 0.
  tie: Tie,
  is_enclave: Bool,  // It lies inside the boundary of a service that it doesn't belong to.
}

pub data Region { key id: ServiceId, service: Service, outline: Outline, is_in_circle: Bool }

// A collapsed service.
pub data Card {
  key id: ServiceId,
  service: Service,
  frame: Frame,
  sent: Int,
  received: Int,
  is_in_circle: Bool,
}

pub data Arrow { from: End, to: End, rate: Int, curve: Curve, is_cut: Bool, only_reads: Bool }

pub data Scene { regions: List<Region>, arrows: List<Arrow>, tiles: List<Tile>, cards: List<Card> }

pub fn box_frame(center: Point) -> Frame { Frame { center, width: box_width, height: box_height } }

pub fn frames_of(sketch: Sketch, ids: [BoxId]) -> List<Frame> {
  ids.map(id => box_frame(Point.of(sketch.boxes[id].spot)))
}

pub fn Scene.of(sketch: Sketch) -> Scene {
  all_links = links.links(sketch)
  in_circles = order.circles(order.extraction_order(sketch)).flatten()
  var regions = List<Region>(), cards = List<Card>()
  for id, service in sketch.services {
    members = frames_of(sketch, sketch.members(id))
    if members.is_empty() { continue }
    is_in_circle = in_circles.has(id)
    if service.is_collapsed {
      frame = frame_at(sketch, :service(id))
      (sent, received) =
        (links.sent(all_links, :service(id)), links.received(all_links, :service(id)))
      cards.push(Card { id, service, frame, sent, received, is_in_circle })
    } else {
      regions.push(Region { id, service, outline: Outline.around(members), is_in_circle })
    }
  }

  Scene { arrows: arrows(sketch, all_links), tiles: tiles(sketch, regions), regions, cards }
}

fn tiles(sketch: Sketch, regions: [Region]) -> List<Tile> {
  shared = cuts.shared_tables(sketch)
  ties = ties_of(sketch)
  sketch.boxes.filter_map((id, box) => {
    if links.is_collapsed(sketch, box.home) { return none }
    Tile {
      id,
      box,
      hue: sketch.services.get(box.home)?.hue,
      writers: shared.get(id)?.size else 0,
      tie: ties.get(id) else :untied,
      is_enclave: regions.any(it => it.id != box.home and it.outline.contains(Point.of(box.spot))),
    }
  })
}

fn ties_of(sketch: Sketch) -> Map<BoxId, Tie> {
  split = cuts.split_operations(sketch)
  var ties = Map<BoxId, Tie>()
  for id, operation in sketch.operations {
    for member in operation.members {
      if split.has(id) {
        ties[member] = :split
      } else if not ties.has(member) {
        ties[member] = :whole
      }
    }
  }

  ties
}

fn arrows(sketch: Sketch, all_links: [links.Link]) -> List<Arrow> {
  do_more_than_read = Set.of(sketch.wires.filter(wire => wire.route.kind != :read).map(wire => {
    (links.end_of(sketch, wire.route.from), links.end_of(sketch, wire.route.to))
  }))

  all_links.map(link => Arrow {
    from: link.from,
    to: link.to,
    rate: link.rate,
    curve: Curve.between(frame_at(sketch, link.from), frame_at(sketch, link.to)),
    is_cut: links.service_at(sketch, link.from) != links.service_at(sketch, link.to),
    only_reads: not do_more_than_read.has((link.from, link.to)),
  })
}

// Where an arrow's end is drawn. A collapsed service sits in the middle of the boxes that it hides.
pub fn frame_at(sketch: Sketch, end: End) -> Frame {
  match end {
    :box(id) => box_frame(Point.of(sketch.boxes[id].spot))
    :service(id) => {
      centers = sketch.members(id).map(member => Point.of(sketch.boxes[member].spot))
      bounds = Frame.around(centers) else panic("only a service that has boxes is drawn")
      Frame { ..bounds, width: card_width, height: card_height }
    }
  }
}

// The part of the canvas that shows the whole sketch. A small one isn't blown up to fill it.
pub fn whole_view(sketch: Sketch) -> Frame {
  centers = sketch.boxes.values().map(box => Point.of(box.spot))
  bounds = Frame.around(centers)
    else Frame { center: Point { x: 0.0, y: 0.0 }, width: 0.0, height: 0.0 }
  Frame {
    ..bounds,
    width: max(bounds.width + 220.0, 800.0),
    height: max(bounds.height + 150.0, 560.0),
  }
}

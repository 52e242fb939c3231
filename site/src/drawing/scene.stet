// Everything that the canvas draws for a sketch, worked out as plain values.
import ../rules/cuts
import ../rules/links { End, Link }
import ../rules/reach
import ../rules/sketch { Box, BoxId, Service, ServiceId, Sketch, Wire }
import ./card_places { Places }
import ./curve { Curve }
import ./geometry { Frame, Point }
import ./outline { Outline }

pub const box_width = 128.0
pub const box_height = 42.0
pub const card_width = 184.0
pub const card_height = 96.0

pub type Tie = untied | whole | split

pub data Tile {
  key id: BoxId,
  box: Box,
  hue: Int?,
  writers: Int,  // How many services write a shared table, or else 0.
  tie: Tie,
  is_enclave: Bool,  // It lies inside the boundary of a service that it doesn't belong to.
}

pub data Region { key id: ServiceId, service: Service, outline: Outline, is_in_circle: Bool }

// A collapsed service.
pub data Card {
  key id: ServiceId,
  service: Service,
  frame: Frame,
  sent: Int,
  received: Int,
  is_in_circle: Bool,
}

pub data Arrow {
  from: End,
  to: End,
  rate: Int,
  curve: Curve,
  is_cut: Bool,
  only_reads: Bool,
  is_decoupled: Bool,
}

pub data Scene { regions: List<Region>, arrows: List<Arrow>, tiles: List<Tile>, cards: List<Card> }

pub fn box_frame(center: Point) -> Frame { Frame { center, width: box_width, height: box_height } }

pub fn card_frame(center: Point) -> Frame {
  Frame { center, width: card_width, height: card_height }
}

// Where a shared table says how many writers it has.
pub fn badge_frame(tile: Tile) -> Frame? {
  if tile.writers == 0 { return none }
  Frame {
    center: Point.of(tile.box.spot).plus(Point { x: 0.0, y: 29.0 }),
    width: 76.0,
    height: 19.0,
  }
}

pub fn frames_of(sketch: Sketch, ids: [BoxId]) -> List<Frame> {
  ids.map(id => box_frame(Point.of(sketch.boxes[id].spot)))
}

spec fn has_true_totals(sketch: Sketch, card: Card) -> Bool {
  sketch.services.get(card.id) == card.service
    and card.service.is_collapsed
    and card.sent == links.leaving(sketch, sketch.wires, card.id)
    and card.received == links.entering(sketch, sketch.wires, card.id)
}

spec fn as_links(arrows: [Arrow]) -> [Link] {
  arrows.map(arrow => Link { from: arrow.from, to: arrow.to, rate: arrow.rate })
}

spec fn is_marked_truly(sketch: Sketch, arrow: Arrow) -> Bool {
  every wire in sketch.wires {
    if links.joins(sketch, wire, arrow.from, arrow.to) {
      arrow.is_cut == (sketch.home(wire.route.from) != sketch.home(wire.route.to))
    }
  }
}

spec fn shows_its_box(sketch: Sketch, tile: Tile) -> Bool {
  sketch.boxes.get(tile.id) == tile.box
    and not links.is_hidden(sketch, tile.id)
    and (tile.writers > 0) == cuts.is_shared(sketch, tile.id)
    and (tile.tie == :split) == is_in_split_operation(sketch, tile.id)
}

spec fn is_in_split_operation(sketch: Sketch, id: BoxId) -> Bool {
  any _, operation in sketch.operations {
    operation.members.has(id) and cuts.is_split(sketch, operation)
  }
}

// During a drag, the cards are `held` in given places, and so may overlap.
pub fn Scene.of(sketch: Sketch, held: Places? = none) -> Scene {
  // Each collapsed service has a card, which totals exactly the crossing wires of its members.
  claim every id, box in sketch.boxes {
    if links.is_hidden(sketch, id) {
      any card in result.cards { card.id == box.home }
    }
  }

  claim every card in result.cards { has_true_totals(sketch, card) }

  // At rest, a card overlaps no other card and no box that's shown.
  claim if held is none {
    every card in result.cards {
      (every other in result.cards {
        other.id == card.id or card_places.are_apart(other.frame, card.frame)
      })
        and every tile in result.tiles {
          card_places.are_apart(box_frame(Point.of(tile.box.spot)), card.frame)
        }
    }
  }

  // Its arrows add up to the same, and every arrow totals the wires that it stands for.
  claim links.total_the_boundaries(sketch, as_links(result.arrows))
  claim links.match_the_wires(sketch, as_links(result.arrows))

  // An arrow is marked as cut, and so shows its rate, just when its wires cross a boundary.
  claim every arrow in result.arrows { is_marked_truly(sketch, arrow) }

  // Every other box has a tile, which is marked if it's a shared table or in a split operation.
  claim every id, _ in sketch.boxes {
    links.is_hidden(sketch, id) or any tile in result.tiles { tile.id == id }
  }

  claim every tile in result.tiles { shows_its_box(sketch, tile) }

  all_links = links.links(sketch)
  places = held else card_places.of(sketch)
  in_circles = reach.in_circles(reach.dependencies(sketch))
  var regions = List<Region>(), cards = List<Card>()
  for id, service in sketch.services {
    invariant every card in cards { has_true_totals(sketch, card) }
    invariant every card in cards {
      places.has(card.id) and identical(card.frame, card_frame(places[card.id]))
    }

    invariant every member, box in sketch.boxes {
      if links.is_hidden(sketch, member) and not _rest.has(box.home) {
        any card in cards { card.id == box.home }
      }
    }

    members = frames_of(sketch, sketch.members(id))
    if members.is_empty() { continue }
    is_in_circle = in_circles.has(id)
    if service.is_collapsed {
      frame = frame_at(sketch, places, :service(id))
      (sent, received) =
        (links.sent(all_links, :service(id)), links.received(all_links, :service(id)))
      prove sent == links.leaving(sketch, sketch.wires, id)
      prove received == links.entering(sketch, sketch.wires, id)
      cards.push(Card { id, service, frame, sent, received, is_in_circle })
    } else {
      regions.push(Region { id, service, outline: Outline.around(members), is_in_circle })
    }
  }

  shown = tiles(sketch, regions)
  prove every tile in shown {
    sketch.boxes.keys().has(tile.id) and identical(sketch.boxes[tile.id].spot, tile.box.spot)
  }

  prove every card in cards {
    every tile in shown {
      held is not none
        or card_places.are_apart(
          box_frame(Point.of(sketch.boxes[tile.id].spot)),
          card_frame(places[card.id]),
        )
    }
  }

  Scene { arrows: arrows(sketch, places, all_links), tiles: shown, regions, cards }
}

fn tiles(sketch: Sketch, regions: [Region]) -> List<Tile> {
  claim every id, _ in sketch.boxes {
    links.is_hidden(sketch, id) or any tile in result { tile.id == id }
  }

  claim every tile in result { shows_its_box(sketch, tile) }

  shared = cuts.shared_tables(sketch)
  ties = ties_of(sketch)
  sketch.boxes.filter_map((id, box) => {
    if links.is_collapsed(sketch, box.home) { return none }
    Tile {
      id,
      box,
      hue: sketch.services.get(box.home)?.hue,
      writers: shared.get(id)?.size else 0,
      tie: ties.get(id) else :untied,
      is_enclave: regions.any(it => it.id != box.home and it.outline.contains(Point.of(box.spot))),
    }
  })
}

fn ties_of(sketch: Sketch) -> Map<BoxId, Tie> {
  claim every id: BoxId {
    (result.get(id) == :split) == is_in_split_operation(sketch, id)
  }

  split = cuts.split_operations(sketch)
  var ties = Map<BoxId, Tie>()
  ids = sketch.operations.keys()
  for done, id in ids {
    invariant every box: BoxId {
      (ties.get(box) == :split) == any earlier in ids[..done] {
        split.has(earlier) and sketch.operations[earlier].members.has(box)
      }
    }

    spec before = ties
    members = sketch.operations[id].members.keys()
    for at, member in members {
      invariant every box: BoxId {
        (ties.get(box) == :split)
          == (before.get(box) == :split or (split.has(id) and members[..at].has(box)))
      }

      if split.has(id) {
        ties[member] = :split
      } else if not ties.has(member) {
        ties[member] = :whole
      }
    }
  }

  ties
}

fn arrows(sketch: Sketch, places: Places, all_links: [Link]) -> List<Arrow> {
  claim as_links(result) == all_links
  claim every arrow in result { is_marked_truly(sketch, arrow) }

  do_more_than_read = ends_of(sketch, sketch.wires.filter(wire => wire.route.kind != :read))
  have_direct_wire = ends_of(sketch, sketch.wires.filter(wire => wire.is_direct()))
  all_links.map(link => Arrow {
    from: link.from,
    to: link.to,
    rate: link.rate,
    curve: Curve.between(frame_at(sketch, places, link.from), frame_at(sketch, places, link.to)),
    is_cut: links.service_at(sketch, link.from) != links.service_at(sketch, link.to),
    only_reads: not do_more_than_read.has((link.from, link.to)),
    is_decoupled: not have_direct_wire.has((link.from, link.to)),
  })
}

fn ends_of(sketch: Sketch, wires: [Wire]) -> Set<(End, End)> {
  Set.of(wires.map(wire => {
    (links.end_of(sketch, wire.route.from), links.end_of(sketch, wire.route.to))
  }))
}

// Where a box or a card is drawn.
pub fn frame_at(sketch: Sketch, places: Places, end: End) -> Frame {
  match end {
    :box(id) => box_frame(Point.of(sketch.boxes[id].spot))
    :service(id) => card_frame(places[id])
  }
}

// Where one box is drawn at rest, or else the card that hides it.
pub fn frame_for(sketch: Sketch, id: BoxId) -> Frame {
  frame_at(sketch, card_places.of(sketch), links.end_of(sketch, id))
}

// The part of the canvas that shows the whole sketch. A small one isn't blown up to fill it.
pub fn whole_view(sketch: Sketch) -> Frame {
  centers = sketch.boxes.values().map(box => Point.of(box.spot)) + card_places.of(sketch).values()
  bounds = Frame.around(centers)
    else Frame { center: Point { x: 0.0, y: 0.0 }, width: 0.0, height: 0.0 }
  Frame {
    ..bounds,
    width: max(bounds.width + 220.0, 800.0),
    height: max(bounds.height + 150.0, 560.0),
  }
}

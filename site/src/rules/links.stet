// The arrows that are drawn. A collapsed service stands in for its members, so the wires inside it
// are hidden, and those that cross its boundary are added together.
import ./sketch { BoxId, ServiceId, Sketch, Wire }

pub type End = box(BoxId) | service(ServiceId)

// One arrow, whose rate is the total of all the wires that run between its ends.
pub data Link { from: End, to: End, rate: Int }

pub fn is_collapsed(sketch: Sketch, service: ServiceId) -> Bool {
  sketch.services.get(service)?.is_collapsed else false
}

// A collapsed service stands for each of its members, and any other box stands for itself.
// The claims say this in their own words, so that a slip in the code can't change them too.
pub spec fn stands_for(sketch: Sketch, end: End, id: BoxId) -> Bool {
  match end {
    :box(shown) => shown == id and not is_hidden(sketch, id)
    :service(shown) => shown == sketch.home(id) and is_hidden(sketch, id)
  }
}

pub spec fn is_hidden(sketch: Sketch, id: BoxId) -> Bool {
  sketch.services.has(sketch.home(id)) and sketch.services[sketch.home(id)].is_collapsed
}

pub spec fn joins(sketch: Sketch, wire: Wire, from: End, to: End) -> Bool {
  stands_for(sketch, from, wire.route.from) and stands_for(sketch, to, wire.route.to)
}

spec fn is_inside_card(sketch: Sketch, wire: Wire) -> Bool {
  sketch.home(wire.route.from) == sketch.home(wire.route.to) and is_hidden(sketch, wire.route.from)
}

// What is drawn for a box, which is either the box or the collapsed service that hides it.
pub fn end_of(sketch: Sketch, id: BoxId) -> End {
  claim stands_for(sketch, result, id)

  home = sketch.home(id)
  if is_collapsed(sketch, home) { :service(home) } else { :box(id) }
}

pub fn runs_between(sketch: Sketch, wire: Wire, from: End, to: End) -> Bool {
  end_of(sketch, wire.route.from) == from and end_of(sketch, wire.route.to) == to
}

// The traffic on the wires that go from the members of a service to any box outside it.
pub spec fn leaving(sketch: Sketch, wires: [Wire], id: ServiceId) -> Int {
  wires.sum(wire => {
    (from, to) = (sketch.home(wire.route.from), sketch.home(wire.route.to))
    if from == id and to != id { wire.rate } else { 0 }
  })
}

pub spec fn entering(sketch: Sketch, wires: [Wire], id: ServiceId) -> Int {
  wires.sum(wire => {
    (from, to) = (sketch.home(wire.route.from), sketch.home(wire.route.to))
    if from != id and to == id { wire.rate } else { 0 }
  })
}

spec fn between(sketch: Sketch, wires: [Wire], from: End, to: End) -> Int {
  wires.sum(wire => if joins(sketch, wire, from, to) { wire.rate } else { 0 })
}

pub fn sent(arrows: [Link], end: End) -> Int {
  arrows.sum(link => if link.from == end { link.rate } else { 0 })
}

pub fn received(arrows: [Link], end: End) -> Int {
  arrows.sum(link => if link.to == end { link.rate } else { 0 })
}

// A collapsed service's arrows total exactly the crossing wires of its members, each way.
pub spec fn total_the_boundaries(sketch: Sketch, arrows: [Link]) -> Bool {
  every id, service in sketch.services {
    if service.is_collapsed {
      arrows.sum(link => if link.from == :service(id) { link.rate } else { 0 })
          == leaving(sketch, sketch.wires, id)
        and arrows.sum(link => if link.to == :service(id) { link.rate } else { 0 })
          == entering(sketch, sketch.wires, id)
    }
  }
}

// Each arrow has wires behind it, shows their total, and is drawn once. Only a wire inside a
// collapsed service has no arrow.
pub spec fn match_the_wires(sketch: Sketch, arrows: [Link]) -> Bool {
  arrows.all_distinct(link => (link.from, link.to))
    and (every link in arrows {
      link.from != link.to
        and link.rate == between(sketch, sketch.wires, link.from, link.to)
        and any wire in sketch.wires { joins(sketch, wire, link.from, link.to) }
    })
    and every wire in sketch.wires {
      is_inside_card(sketch, wire) or any link in arrows { joins(sketch, wire, link.from, link.to) }
    }
}

pub fn links(sketch: Sketch) -> List<Link> {
  claim total_the_boundaries(sketch, result)
  claim match_the_wires(sketch, result)

  var found = List<Link>()
  for done, wire in sketch.wires {
    invariant every id, service in sketch.services {
      if service.is_collapsed {
        found.sum(link => if link.from == :service(id) { link.rate } else { 0 })
          == leaving(sketch, sketch.wires[..done], id)
      }
    }

    invariant every id, service in sketch.services {
      if service.is_collapsed {
        found.sum(link => if link.to == :service(id) { link.rate } else { 0 })
          == entering(sketch, sketch.wires[..done], id)
      }
    }

    invariant every link in found {
      link.from != link.to
        and link.rate == between(sketch, sketch.wires[..done], link.from, link.to)
    }

    invariant every link in found {
      any other in sketch.wires { joins(sketch, other, link.from, link.to) }
    }

    invariant every later in 0..found.size {
      every earlier in 0..later {
        found[earlier].from != found[later].from or found[earlier].to != found[later].to
      }
    }

    invariant every other in sketch.wires[..done] {
      end_of(sketch, other.route.from) == end_of(sketch, other.route.to)
        or any link in found { joins(sketch, other, link.from, link.to) }
    }

    (from, to) = (end_of(sketch, wire.route.from), end_of(sketch, wire.route.to))
    if from == to { continue }
    match found.find_where(link => link.from == from and link.to == to) {
      some(at) => found[at].rate += wire.rate
      none => found.push(Link { from, to, rate: wire.rate })
    }
  }

  found
}

pub fn service_at(sketch: Sketch, end: End) -> ServiceId {
  match end {
    :box(id) => sketch.home(id)
    :service(id) => id
  }
}

pub fn name_at(sketch: Sketch, end: End) -> Text {
  match end {
    :box(id) => sketch.box_name(id)
    :service(id) => sketch.service_name(id)
  }
}

pub fn wires_between(sketch: Sketch, from: End, to: End) -> List<Wire> {
  claim result == sketch.wires.filter(wire => joins(sketch, wire, from, to))

  sketch.wires.filter(wire => runs_between(sketch, wire, from, to))
}

// Lists of what the boundaries would cut, either all of them or just one service's.
import ../editing/subject { Subject }
import ../rules/cuts
import ../rules/order
import ../rules/sketch { OperationId, ServiceId, Wire, monolith }
import ../state/document
import ../words
import ./parts { Listing, Row, ServiceTag }

pub view Findings(about: ServiceId? = none) {
  <Operations about={about}/>
  <SharedTables about={about}/>
  <Circles about={about}/>
  <CrossingWires about={about}/>
}

fn concerns(about: ServiceId?, services: [ServiceId]) -> Bool {
  services.has(about else return true)
}

fn services_of(id: OperationId) -> List<ServiceId> {
  cuts.services_of(document.current, document.current.operations.get(id) else return []).keys()
}

view Operations(about: ServiceId?) {
  live ids = document.current.operations.keys().filter(id => concerns(about, services_of(id)))

  <Listing
    id="operations"
    title="Must succeed together"
    size={@ids.size}
    empty="No operations are marked."
  >
    for id in @ids.sorted_by(id => services_of(id).size <= 1) { <OperationRow id={id}/> }
  </Listing>
}

pub view OperationRow(id: OperationId) {
  operation = document.current.operations.get(id) else return
  services = services_of(id)

  <Row subject={:operation(id)} boxes={operation.members.keys()}>
    if services.size > 1 {
      <span>
        {operation.name}
        <small>
          "Needs a transaction across {words.service_names(document.current, services)}"
        </small>
      </span>
      <span class="badge danger">"Split"</span>
    } else {
      <span>{operation.name}</span>
      <span class="badge success">"Whole"</span>
    }
  </Row>
}

view SharedTables(about: ServiceId?) {
  live shared = cuts.shared_tables(document.current).filter((id, writers) => {
    concerns(about, writers.keys() + [document.current.home(id)])
  })

  <Listing id="shared" title="Tables with several writers" size={@shared.size} empty="None.">
    for id, writers in @shared {
      writes =
        document.current.wires.filter(wire => wire.route.to == id and wire.route.kind == :write)
      <Row subject={:box(id)} boxes={writes.map(wire => wire.route.from) + [id]}>
        <span>
          {document.current.box_name(id)}
          <small>"Written by {words.service_names(document.current, writers.keys())}"</small>
        </span>
        <span class="badge warning">"{writers.size} writers"</span>
      </Row>
    }
  </Listing>
}

view Circles(about: ServiceId?) {
  live circles =
    order.circles(order.extraction_order(document.current)).filter(it => concerns(about, it))

  <Listing id="circles" title="Dependency circles" size={@circles.size} empty="None.">
    for at, circle in @circles key at {
      <Row
        subject={:service(circle.first_where(id => id != monolith) else monolith)}
        boxes={circle.flat_map(id => document.current.members(id))}
      >
        <span class="tags">
          for id in circle { <ServiceTag id={id}/> }
        </span>
        <span class="badge danger">"Circle"</span>
      </Row>
    }
  </Listing>
}

view CrossingWires(about: ServiceId?) {
  live wires = cuts.crossing_wires(document.current).filter(wire => {
    concerns(about, [document.current.home(wire.route.from), document.current.home(wire.route.to)])
  })

  live busiest = max(@wires.first()?.rate else 0, 1)

  <Listing id="crossing" title="Wires over the network" size={@wires.size} empty="None.">
    for wire in @wires key wire.route { <CrossingWire wire={wire} busiest={@busiest}/> }
  </Listing>
}

view CrossingWire(wire: Wire, busiest: Int) {
  (from, to) = (document.current.home(wire.route.from), document.current.home(wire.route.to))

  <Row
    subject={Subject.of(document.current, wire.route)}
    boxes={[wire.route.from, wire.route.to]}
    class="metered"
    style.--share="{wire.rate * 100 / busiest}%"
  >
    <span>
      {words.route_text(document.current, wire.route)}
      if not wire.is_direct() { " " <span class="badge">{words.plan_name(wire)}</span> }
      <small>"{document.current.service_name(from)} → {document.current.service_name(to)}"</small>
    </span>
    <strong>{words.per_minute(wire.rate)}</strong>
  </Row>
}

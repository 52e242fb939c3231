// The Cuts tab, which lists what the boundaries would cut.
import ../rules/cuts
import ../rules/order
import ../rules/sketch { Wire }
import ../state/document
import ../words
import ./parts { Listing, Row, ServiceTag }

pub view Findings() {
  <Operations/>
  <SharedTables/>
  <Circles/>
  <CrossingWires/>
}

view Operations() {
  live split = cuts.split_operations(document.current)
  live ids = document.current.operations.keys().sorted_by(id => not @split.has(id))

  <Listing
    id="operations"
    title="Must succeed together"
    size={@ids.size}
    empty="No operations are marked."
  >
    for id in @ids {
      operation = document.current.operations[id]
      services =
        words.service_names(document.current, cuts.services_of(document.current, operation).keys())
      <Row>
        <span>
          {operation.name}
          if @split.has(id) { <small>"Needs a transaction across {services}"</small> }
        </span>
        if @split.has(id) {
          <span class="badge danger">"Split"</span>
        } else {
          <span class="badge success">"Whole"</span>
        }
      </Row>
    }
  </Listing>
}

view SharedTables() {
  live shared = cuts.shared_tables(document.current)

  <Listing
    id="shared"
    title="Tables with several writers"
    size={@shared.size}
    empty="No table is written by two services."
  >
    for id, writers in @shared {
      <Row>
        <span>
          {document.current.box_name(id)}
          <small>"Written by {words.service_names(document.current, writers.keys())}"</small>
        </span>
        <span class="badge warning">"{writers.size} writers"</span>
      </Row>
    }
  </Listing>
}

view Circles() {
  live circles = order.circles(order.extraction_order(document.current))

  <Listing
    id="circles"
    title="Dependency circles"
    size={@circles.size}
    empty="No services depend on each other in a circle."
  >
    for at, circle in @circles key at {
      <Row>
        <span class="tags">
          for id in circle { <ServiceTag id={id}/> }
        </span>
        <span class="badge danger">"Circle"</span>
      </Row>
    }
  </Listing>
}

view CrossingWires() {
  live wires = cuts.crossing_wires(document.current)
  live busiest = max(@wires.first()?.rate else 0, 1)

  <Listing
    id="crossing"
    title="Wires over the network"
    size={@wires.size}
    empty="No wire crosses a boundary."
  >
    for wire in @wires key wire.route { <CrossingWire wire={wire} busiest={@busiest}/> }
  </Listing>
}

view CrossingWire(wire: Wire, busiest: Int) {
  (from, to) = (document.current.home(wire.route.from), document.current.home(wire.route.to))

  <Row class="metered" style.--share="{wire.rate * 100 / busiest}%">
    <span>
      {words.route_text(document.current, wire.route)}
      <small>"{document.current.service_name(from)} → {document.current.service_name(to)}"</small>
    </span>
    <strong>{words.per_minute(wire.rate)}</strong>
  </Row>
}

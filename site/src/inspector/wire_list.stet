// Wires whose rates and plans can be changed, and the field that adds another.
import icons { Icon }
import widgets/combobox { Combobox }
import ../editing/gesture
import ../editing/naming
import ../rules/cuts
import ../rules/sketch { BoxId, Route, Sketch, Wire, WireKind, WirePlan, can_wire }
import ../state/document
import ../words
import ./fields { RateField }

const most_offered = 30

pub view WireList(wires: [Wire]) {
  <section class="listing">
    <h3>"Wires, in times a minute"</h3>
    <ul class="wires">
      for wire in wires key wire.route { <WireRow wire={wire} is_only={wires.size == 1}/> }
    </ul>
    if wires.is_empty() { <p class="muted">"None yet."</p> }
  </section>
}

view WireRow(wire: Wire, is_only: Bool) {
  title = words.route_text(document.current, wire.route)

  <li>
    <span class.cut={cuts.crosses(document.current, wire)}>{title}</span>
    <RateField
      label="Rate at which {title}"
      saved={wire.rate}
      is_first={is_only}
      on.rate={document.change_in_burst(
        "rate of {title}",
        (edit it) => it.set_wire(wire.route, value),
      )}
    />
    <PlanField label="Plan for {title}" wire={wire}/>
    <button
      class="ghost icon small"
      aria-label="Remove the wire: {title}"
      on.click={document.change((edit it) => it.remove_wire(wire.route))}
    >
      <Icon name={icons.x}/>
    </button>
  </li>
}

view PlanField(label: Str, wire: Wire) {
  remedy = words.remedy(wire.route.kind)
  reason = words.tie_reason(document.current, wire.route)

  <select
    aria-label={label}
    value={wire.plan}
    on.change={document.change((edit it) => it.set_plan([wire.route], value))}
  >
    <option value={WirePlan.direct.name}>"Direct"</option>
    <option value={WirePlan.decoupled.name} disabled={reason is not none}>{remedy.label}</option>
    <option value={WirePlan.keep_direct.name}>"Keep direct"</option>
  </select>
  if reason is some(text) {
    <small class="muted">"It can't be {remedy.phrase}, since {text}."</small>
  }
}

pub view WireAdder(id: BoxId) {
  var query = ""
  live offered = missing_routes(document.current, id)
    .filter(route => {
      title = naming.key(words.route_text(document.current, route))
      naming.key(@query).words().all(word => title.contains(word))
    })
    .first_items(most_offered)
    .list()

  fn add(route: Route) {
    document.change((edit it) => it.set_wire(route, gesture.first_rate))
    @query = ""
  }

  <Combobox
    aria-label="Add a wire"
    placeholder="Add a wire: type a module or a table"
    mode={:auto_highlight}
    text={@query}
    options={@offered}
    no_options="There's no such wire to add."
    on.input={@query = value}
    on.pick={add(value)}
  >
    view row(route) { {words.route_text(document.current, route)} }
  </Combobox>
}

// The wires that a box could have and doesn't, with those that start from it first.
fn missing_routes(sketch: Sketch, id: BoxId) -> List<Route> {
  others = sketch.boxes.keys()
  ends = others.map(other => (id, other)) + others.map(other => (other, id))
  existing = Set.of(sketch.wires.map(wire => wire.route))
  routes = ends.flat_map(((from, to)) => WireKind.all.map(kind => Route { from, to, kind }))
  routes.filter(route => can_wire(sketch.boxes, route) and not existing.has(route))
}

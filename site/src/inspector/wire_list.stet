// Wires whose rates and plans can be changed, and the field that adds another.
import icons { Icon }
import ../editing/gesture
import ../editing/search
import ../rules/cuts
import ../rules/sketch { BoxId, Route, Wire, WirePlan }
import ../state/document
import ../words
import ./fields { RateField }
import ./search_field { SearchField }

const most_offered = 30

pub view WireList(wires: [Wire]) {
  <section class="listing">
    <h3>"Wires, in times a minute"</h3>
    <ul class="wires">
      for wire in wires key wire.route { <WireRow wire={wire} is_only={wires.size == 1}/> }
    </ul>
    if wires.is_empty() { <p class="muted">"None yet."</p> }
  </section>
}

view WireRow(wire: Wire, is_only: Bool) {
  title = words.route_text(document.current, wire.route)

  <li>
    <span class.cut={cuts.crosses(document.current, wire)}>{title}</span>
    <RateField
      label="Rate at which {title}"
      saved={wire.rate}
      is_first={is_only}
      on.rate={document.change_in_burst(
        "rate of {title}",
        (edit it) => it.set_wire(wire.route, value),
      )}
    />
    <PlanField label="Plan for {title}" wire={wire}/>
    <button
      class="ghost icon small"
      aria-label="Remove the wire: {title}"
      on.click={document.change((edit it) => it.remove_wire(wire.route))}
    >
      <Icon name={icons.x}/>
    </button>
  </li>
}

view PlanField(label: Str, wire: Wire) {
  remedy = words.remedy(wire.route.kind)
  reason = words.tie_reason(document.current, wire.route)

  <select
    aria-label={label}
    value={wire.plan}
    on.change={document.change((edit it) => it.set_plan([wire.route], value))}
  >
    <option value={WirePlan.direct.name}>"Direct"</option>
    <option value={WirePlan.decoupled.name} disabled={reason is not none}>{remedy.label}</option>
    <option value={WirePlan.keep_direct.name}>"Keep direct"</option>
  </select>
  if reason is some(text) {
    <small class="muted">"It can't be {remedy.phrase}, since {text}."</small>
  }
}

pub view WireAdder(id: BoxId) {
  var query = ""
  live found = search.wires_to_add(document.current, id, @query)

  fn add(route: Route) {
    document.change((edit it) => it.set_wire(route, gesture.first_rate))
    @query = ""
  }

  <SearchField
    aria-label="Add a wire"
    placeholder="Add a wire: type a module or a table"
    text={@query}
    found={@found}
    most_rows={most_offered}
    shows_refusal={true}
    no_options="There's no such wire to add."
    on.input={@query = value}
    on.pick={add(value)}
  >
    view label(route) { {words.route_text(document.current, route)} }
  </SearchField>
}

// The inspector for an arrow, which lists the wires that it adds up.
import ../rules/cuts
import ../rules/links { End }
import ../rules/sketch { Route, Wire }
import ../state/document
import ../words
import ./wire_list { WireList }

pub view ArrowDetails(from: End, to: End) {
  live sketch = document.current
  live wires = links.wires_between(@sketch, from, to)
  live is_cut = links.service_at(@sketch, from) != links.service_at(@sketch, to)

  <p id="arrow-total">
    <strong>"{links.name_at(@sketch, from)} → {links.name_at(@sketch, to)}"</strong>
    <br/>
    "{words.per_minute(cuts.total_rate(@wires))}, "
    if @is_cut { "over the network" } else { "without leaving the process" }
  </p>
  <WireList wires={@wires}/>
  if @wires is [only] and only.route.kind != :call { <KindSwitch wire={only}/> }
}

view KindSwitch(wire: Wire) {
  is_read = wire.route.kind == :read
  switched = Route { ..wire.route, kind: if is_read { :write } else { :read } }

  <button
    on.click={document.change((edit it) => {
      it.remove_wire(wire.route)
      it.set_wire(switched, wire.rate)
      it.set_plan([switched], wire.plan)
    })}
  >
    if is_read { "Make it a write" } else { "Make it a read" }
  </button>
}

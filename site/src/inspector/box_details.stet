// The inspector for a module or a table.
import icons { Icon }
import ../editing/gesture
import ../editing/naming
import ../panel/findings { OperationRow }
import ../panel/parts { Listing }
import ../rules/moves { Move }
import ../rules/sketch { Box, BoxId, monolith }
import ../state/actions
import ../state/attention
import ../state/document
import ./fields { NameField }
import ./merge_field { MergeField }
import ./wire_list { WireAdder, WireList }

pub view BoxDetails(id: BoxId) {
  box = document.current.boxes.get(id) else return

  <NameField
    saved={box.name}
    taken={naming.box_names(document.current, box.kind).filter(name => name != box.name)}
    on.rename={document.change_in_burst("name of {id}", (edit it) => it.rename_box(id, value))}
  />
  <HomeField id={id} box={box}/>
  <label>
    <input
      type="checkbox"
      role="switch"
      checked={box.is_pinned}
      on.change={document.change((edit it) => it.pin(id, checked))}
    />
    "Pin it to this service"
  </label>
  <WireList
    wires={document.current.wires.filter(wire => wire.route.from == id or wire.route.to == id)}
  />
  <WireAdder id={id}/>
  <Operations id={id}/>
  <MergeField id={id}/>
}

view Operations(id: BoxId) {
  live ids = document.current.operations.filter((_, it) => it.members.has(id)).keys()

  <Listing title="Must succeed together" size={@ids.size} empty="It's in no operation.">
    for operation in @ids { <OperationRow id={operation}/> }
  </Listing>
  <button
    on.click={attention.select(
      document.change((edit it) => gesture.tie(edit it, [id])),
      is_fresh: true,
    )}
  >
    <Icon name={icons.link}/>
    "Start an operation"
  </button>
}

view HomeField(id: BoxId, box: Box) {
  <div class="beside">
    <label>
      "Service"
      <select
        value={box.home}
        disabled={box.is_pinned}
        on.change={actions.make_move(Move { boxes: [id], to: value })}
      >
        <option value={monolith}>"Monolith"</option>
        for service_id, service in document.current.services {
          <option value={service_id}>{service.name}</option>
        }
      </select>
    </label>
    <button
      disabled={box.is_pinned}
      on.click={attention.select(document.change((edit it) => gesture.circle(edit it, [id])))}
    >
      <Icon name={icons.lasso}/>
      "Circle it alone"
    </button>
  </div>
}

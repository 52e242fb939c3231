// The inspector for a service, which also lists what its boundary cuts.
import widgets/toasts
import ../drawing/placing
import ../editing/naming
import ../panel/findings { Findings }
import ../rules/moves { Move }
import ../rules/sketch { BoxId, ServiceId, monolith }
import ../sentences/notices
import ../state/document
import ../state/glide
import ./box_picker { BoxPicker }
import ./fields { NameField }

pub view ServiceDetails(id: ServiceId) {
  service = document.current.services.get(id) else return

  <NameField
    saved={service.name}
    taken={naming.service_names(document.current).filter(name => name != service.name)}
    on.rename={document.change_in_burst("name of {id}", (edit it) => it.rename_service(id, value))}
  />
  <label>
    <input
      type="checkbox"
      role="switch"
      checked={service.is_collapsed}
      on.change={document.change((edit it) => it.collapse(id, checked))}
    />
    "Collapse it into one box"
  </label>
  <BoxPicker chosen={document.current.members(id)} on.choose={set_members(id, value)}/>
  <Findings about={id}/>
}

fn set_members(service: ServiceId, chosen: [BoxId]) {
  members = document.current.members(service)
  (joining, leaving) =
    (chosen.filter(id => not members.has(id)), members.filter(id => not chosen.has(id)))
  pinned = (joining + leaving).filter(id => document.current.is_pinned(id))
  if not pinned.is_empty() { toasts.show(notices.held_by_pins(document.current, pinned)) }

  glide.begin()
  document.change((edit it) => {
    it = placing.carried_out(it, Move { boxes: joining, to: service })
    it = placing.carried_out(it, Move { boxes: leaving, to: monolith })
  })
}

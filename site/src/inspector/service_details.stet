// The inspector for a service, which also lists what its boundary cuts.
import ../editing/naming
import ../panel/findings { Findings }
import ../rules/sketch { ServiceId }
import ../state/document
import ./fields { NameField }

pub view ServiceDetails(id: ServiceId) {
  service = document.current.services.get(id) else return

  <NameField
    saved={service.name}
    taken={naming.service_names(document.current).filter(name => name != service.name)}
    on.rename={document.change_in_burst("name of {id}", (edit it) => it.rename_service(id, value))}
  />
  <label>
    <input
      type="checkbox"
      role="switch"
      checked={service.is_collapsed}
      on.change={document.change((edit it) => it.collapse(id, checked))}
    />
    "Collapse it into one box"
  </label>
  <Findings about={id}/>
}

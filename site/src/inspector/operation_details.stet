// The inspector for an operation that must succeed together.
import ../editing/naming
import ../rules/cuts
import ../rules/sketch { OperationId }
import ../state/actions
import ../state/document
import ../words
import ./box_picker { BoxPicker }
import ./fields { NameField }

pub view OperationDetails(id: OperationId) {
  operation = document.current.operations.get(id) else return
  services = cuts.services_of(document.current, operation).keys()
  names = words.service_names(document.current, services)

  <NameField
    saved={operation.name}
    taken={naming.operation_names(document.current).filter(name => name != operation.name)}
    on.rename={document.change_in_burst(
      "name of {id}",
      (edit it) => it.rename_operation(id, value),
    )}
  />
  <BoxPicker
    chosen={operation.members.keys()}
    on.choose={actions.change_ties((edit it) => it.set_operation_members(id, value))}
  />
  if operation.members.size < 2 {
    <p class="alert">"Add the modules and tables whose work has to succeed or fail together."</p>
  } else if services.size > 1 {
    <p class="alert danger">"This is split across {names}, so one transaction can't cover it."</p>
  } else {
    <p class="alert success">"This is all inside {names}. No suggested move will split it."</p>
  }
}

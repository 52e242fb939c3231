// The details of what's selected, which take the place of the panel's tabs.
import icons { Icon }
import ../editing/subject { Subject }
import ../icon_button { IconButton }
import ../rules/sketch { Sketch }
import ../state/actions
import ../state/attention
import ../state/document
import ./arrow_details { ArrowDetails }
import ./box_details { BoxDetails }
import ./operation_details { OperationDetails }
import ./service_details { ServiceDetails }

pub view Inspector(subject: Subject) {
  <section id="inspector" aria-label="Details" tabindex="-1">
    <header>
      <IconButton label="Back" icon={icons.arrow_left} on.click={attention.select(none)}/>
      <h2>{heading(document.current, subject)}</h2>
      <button class="ghost small danger" on.click={actions.remove(subject)}>
        <Icon name={icons.trash_2}/>
        if subject is :service(_) { "Remove boundary" } else { "Delete" }
      </button>
    </header>
    <div class="panel-body"><Details subject={subject}/></div>
  </section>
}

view Details(subject: Subject) {
  match subject {
    :box(id) => <BoxDetails id={id}/>
    :service(id) => <ServiceDetails id={id}/>
    :arrow(from, to) => <ArrowDetails from={from} to={to}/>
    :operation(id) => <OperationDetails id={id}/>
  }
}

fn heading(sketch: Sketch, subject: Subject) -> Text {
  match subject {
    :box(id) => if sketch.boxes.get(id)?.kind == :table { "Table" } else { "Module" }
    :service(_) => "Service"
    :arrow(_, _) => "Wires"
    :operation(_) => "Operation"
  }
}

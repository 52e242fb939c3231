// The Order tab, which lists the steps of the extraction.
import ../rules/order { Step }
import ../rules/reach { Circle }
import ../rules/strands
import ../sentences/order_text
import ../state/document
import ../state/spotlight
import ../words
import ./parts { ServiceTag }
import ./remedies { Remedies }

pub view Steps() {
  live steps = order.extraction_order(document.current)

  if document.current.services.is_empty() {
    <p class="muted">
      "Circle some boxes into a service, and the order to extract them shows here."
    </p>
  } else {
    <p class="muted">
      "Each service leaves after those that it depends on. Where there's a choice, the monolith waits, and smaller and quieter steps go first."
    </p>
    <ol class="steps" tabindex="-1">
      for at, step in @steps key at { <StepRow step={step} number={at + 1}/> }
    </ol>
  }
}

view StepRow(step: Step, number: Int) {
  <li
    on.pointerenter={spotlight.shine_on(step.services.flat_map(id => document.current.members(id)))}
    on.pointerleave={spotlight.turn_off()}
  >
    <div class="tags">
      for id in step.services { <ServiceTag id={id}/> }
    </div>
    <p>{order_text.step_text(document.current, step)}</p>
    if not step.work().is_empty() {
      <section class="work">
        <h3>{order_text.work_heading}</h3>
        <ul>
          for wire in step.work() key wire.route {
            <li>{words.wire_text(document.current, wire)}</li>
          }
        </ul>
      </section>
    }
    if step.services.size > 1 {
      <Remedies service={step.services[0]} step={number} key={step.services}/>
      <Strands circle={step.services}/>
    }
  </li>
}

view Strands(circle: Circle) {
  <ul class="strands" aria-label="Dependencies in this circle">
    for strand in strands.of(document.current, circle) key strand.dependency {
      (from, to) = (strand.dependency.from, strand.dependency.to)
      <li>
        <span>"{document.current.service_name(from)} → {document.current.service_name(to)}"</span>
        <strong>{words.per_minute(strand.rate)}</strong>
      </li>
    }
  </ul>
}

// The Order tab, which lists the steps of the extraction.
import ../rules/plan { Stage }
import ../state/document
import ../state/spotlight
import ../words
import ./parts { ServiceTag }
import ./remedies { Remedies }

pub view Steps() {
  live stages = plan.stages(document.current)

  if document.current.services.is_empty() {
    <p class="muted">
      "Circle some boxes into a service, and the order to extract them shows here."
    </p>
  } else {
    <p class="muted">
      "Each service leaves after those that it depends on. Where there's a choice, the monolith waits, and smaller and quieter steps go first."
    </p>
    <ol class="steps" tabindex="-1">
      for at, stage in @stages key at { <Step stage={stage} number={at + 1}/> }
    </ol>
  }
}

view Step(stage: Stage, number: Int) {
  <li
    on.pointerenter={spotlight.shine_on(
      stage.services.flat_map(id => document.current.members(id))
    )}
    on.pointerleave={spotlight.turn_off()}
  >
    <div class="tags">
      for id in stage.services { <ServiceTag id={id}/> }
    </div>
    <p>{words.stage_text(document.current, stage)}</p>
    if not stage.work().is_empty() {
      <section class="work">
        <h3>{words.work_heading}</h3>
        <ul>
          for wire in stage.work() key wire.route {
            <li>{words.wire_text(document.current, wire)}</li>
          }
        </ul>
      </section>
    }
    if stage.services.size > 1 {
      <Remedies service={stage.services[0]} step={number} key={stage.services}/>
    }
    if not stage.strands.is_empty() {
      <ul class="strands" aria-label="Dependencies in this circle">
        for strand in stage.strands key strand.dependency {
          (from, to) = (strand.dependency.from, strand.dependency.to)
          <li>
            <span>
              "{document.current.service_name(from)} → {document.current.service_name(to)}"
            </span>
            <strong>{words.per_minute(strand.rate)}</strong>
          </li>
        }
      </ul>
    }
  </li>
}

// The part of a circle's step that suggests wires to decouple, and names those that can't be.
import ../rules/opening { Opening }
import ../rules/score { Score }
import ../rules/sketch { ServiceId, Wire }
import ../sentences/order_text
import ../state/document
import ../words

pub view Remedies(service: ServiceId, step: Int) {
  live opening = Opening.of(document.current, service)

  if not @opening.wires.is_empty() {
    <section class="remedies">
      <header>
        <h3>{order_text.opening_heading(@opening)}</h3>
        <button
          class="primary small"
          aria-label="Apply: open the circle at step {step}"
          on.click={document.set(@opening.after)}
        >
          "Apply"
        </button>
      </header>
      <small>{order_text.opening_text(@opening, Score.of(@opening.after))}</small>
      <ul>
        for wire in @opening.wires key wire.route { <Remedy wire={wire}/> }
      </ul>
    </section>
  }
  if not @opening.fixed.is_empty() {
    <section class="fixed">
      <h3>{order_text.fixed_heading}</h3>
      <ul>
        for wire in @opening.fixed key wire.route {
          <li>{order_text.fixed_text(document.current, wire)}</li>
        }
      </ul>
    </section>
  }
}

view Remedy(wire: Wire) {
  <li>
    <span>{words.remedy_text(document.current, wire)}</span>
    <button
      class="small"
      aria-label="Keep direct: {words.route_text(document.current, wire.route)}"
      on.click={document.change((edit it) => it.set_plan([wire.route], :keep_direct))}
    >
      "Keep direct"
    </button>
  </li>
}

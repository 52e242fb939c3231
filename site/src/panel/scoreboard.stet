// The four figures at the top of the panel. During a drag, they show what letting go would change.
import ../rules/score { Score }
import ../state/document
import ../state/pointer

pub view Scoreboard() {
  live saved = Score.of(document.current)
  live now = Score.of(pointer.preview)

  <dl class="scoreboard">
    <Figure
      label="Over the network, a minute"
      now={@now.traffic}
      was={@saved.traffic}
      class="traffic"
    />
    <Figure
      label="Split operations"
      now={@now.split_operations}
      was={@saved.split_operations}
      class="split"
    />
    <Figure
      label="Shared tables"
      now={@now.shared_tables}
      was={@saved.shared_tables}
      class="shared"
    />
    <Figure
      label="Services in a circle"
      now={@now.in_circles}
      was={@saved.in_circles}
      class="circle"
    />
  </dl>
}

view Figure(label: Str, now: Int, was: Int, ...div) {
  <div class.clear={now == 0} ...>
    <dt>{label}</dt>
    <dd>
      <strong>{now.with_commas()}</strong>
      if now > was {
        <span class="badge danger">"+{(now - was).with_commas()}"</span>
      }
      if now < was {
        <span class="badge success">"−{(was - now).with_commas()}"</span>
      }
    </dd>
  </div>
}

// The four figures at the top of the panel.
import ../rules/score { Score }
import ../state/document

pub view Scoreboard() {
  live now = Score.of(document.current)

  <dl class="scoreboard">
    <Figure label="Over the network, a minute" figure={@now.traffic} class="traffic"/>
    <Figure label="Split operations" figure={@now.split_operations} class="split"/>
    <Figure label="Shared tables" figure={@now.shared_tables} class="shared"/>
    <Figure label="Services in a circle" figure={@now.in_circles} class="circle"/>
  </dl>
}

view Figure(label: Str, figure: Int, ...div) {
  <div class.clear={figure == 0} ...>
    <dt>{label}</dt>
    <dd><strong>{figure.with_commas()}</strong></dd>
  </div>
}

// The Moves tab, which offers single moves that would help.
import icons { Icon }
import ../rules/changes { Changes, Problems }
import ../rules/moves { Suggestion }
import ../sentences/effects
import ../state/actions
import ../state/document
import ../state/spotlight
import ../words
import ./parts { ServiceTag }

pub live offered = moves.suggest(document.current)

pub view Suggestions() {
  live now = Problems.of(document.current)

  if @offered.is_empty() {
    <p class="muted">
      if document.current.services.is_empty() {
        "Circle some boxes into a service, and moves that would help show here."
      } else {
        "No single move would help. To do better, draw another boundary, unpin a box or change a wire."
      }
    </p>
  } else {
    <p class="muted">
      "No move splits an operation or shifts a pinned box. The most helpful comes first."
    </p>
    <ul class="moves" tabindex="-1">
      for suggestion in @offered key suggestion.move.boxes {
        <Offer suggestion={suggestion} now={@now}/>
      }
    </ul>
  }
}

view Offer(suggestion: Suggestion, now: Problems) {
  move = suggestion.move
  names = words.box_names(document.current, move.boxes)
  change = Changes.of_move(document.current, now, move)

  <li
    class="move"
    on.pointerenter={spotlight.show_move(move)}
    on.pointerleave={spotlight.turn_off()}
    on.focusin={spotlight.show_move(move)}
    on.focusout={spotlight.turn_off()}
  >
    <h3>"Move {names}"</h3>
    <div class="tags">
      <ServiceTag id={suggestion.from}/>
      <Icon name={icons.arrow_right} aria-label="to"/>
      <ServiceTag id={move.to}/>
    </div>
    <ul class="effects">
      for at, effect in effects.of(document.current, change) key at {
        <li class={if effect.is_gain { "success" } else { "warning" }}>
          {effect.text}
        </li>
      }
    </ul>
    <button aria-label="Apply: move {names}" on.click={actions.make_move(move)}>"Apply"</button>
  </li>
}

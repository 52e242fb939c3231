// The help dialog.
import icons { Icon }
import widgets/dialog { Dialog }
import widgets/shortcuts
import ../state/commands

pub view Help(on.close) {
  <Dialog aria-label="Help" class="roomy" on.close={on.close()}>
    <h2>"How to use it"</h2>
    <div class="stack">
      <ol>
        <li>
          <Icon name={icons.spline}/>
          <span>
            <strong>"Draw the application. "</strong>
            "Add its modules and tables, and wire their calls, reads and writes with how often each happens."
          </span>
        </li>
        <li>
          <Icon name={icons.link}/>
          <span>
            <strong>"Tie "</strong>"the boxes of each operation that must succeed together."
          </span>
        </li>
        <li>
          <Icon name={icons.lasso}/>
          <span>
            <strong>"Circle "</strong>
            "boxes into services. Wires that would cross the network turn orange. Double-click a service to collapse it."
          </span>
        </li>
        <li>
          <Icon name={icons.pin}/>
          <span>
            <strong>"Pin "</strong>
            "what has to stay, try the suggested moves, and read off the order to extract in."
          </span>
        </li>
        <li>
          <Icon name={icons.refresh_cw}/>
          <span>
            <strong>"Open each circle. "</strong>
            "Its step in the order suggests wires to turn into events and copies. You can also choose a wire's plan beside its rate."
          </span>
        </li>
      </ol>
      <shortcuts.Sheet commands={commands.all}/>
    </div>
    <p class="muted">
      "The arrow keys nudge what's selected. Your sketch is kept in this browser, and is sent nowhere."
    </p>
    <footer><button class="primary" on.click={on.close()}>"Close"</button></footer>
  </Dialog>
}

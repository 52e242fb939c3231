// The dialog for adding many wires at once.
import extra/code_view { CodeField }
import widgets/dialog { Dialog }
import widgets/toasts
import ../exchange/wire_text { Mistake }
import ../state/camera
import ../state/document

const sample =
  "Checkout calls Gift cards 40\nGift cards reads balances 1,200\nGift cards writes balances 35"

// This outlives the dialog, so that a stray click outside it doesn't lose what was typed.
var text = ""

pub view PasteWires(on.close) {
  var mistake: Mistake? = none

  fn add() {
    lines = wire_text.read(@text) catch found {
      @mistake = found
      return
    }

    document.change((edit it) => wire_text.add_to(edit it, lines))
    camera.fit()
    toasts.show("Read {lines.size.with_noun("wire", "wires")}.", kind: :success)
    @text = ""
    on.close()
  }

  <Dialog
    aria-label="Paste wires"
    class="roomy"
    style.--code-min-height="14rem"
    style.--code-max-height="50vh"
    on.close={on.close()}
  >
    <h2>"Paste wires"</h2>
    <p class="muted">
      "Put each wire on a line, with how many times a minute it's used. Boxes that aren't in the sketch are added, and a wire that's there already gets the new rate."
    </p>
    <CodeField aria-label="Wires" placeholder={sample} value={edit @text} autofocus={true}/>
    if @mistake is some(it) {
      <p class="alert danger" role="alert">"Line {it.line_number}: {it.advice}"</p>
    }
    <footer>
      <button on.click={on.close()}>"Cancel"</button>
      <button class="primary" disabled={@text.is_blank()} on.click={add()}>
        "Add to the sketch"
      </button>
    </footer>
  </Dialog>
}

// The dialog for adding many wires at once.
import extra/code_view { CodeField }
import widgets/dialog { Dialog }
import widgets/toasts
import ../exchange/wire_text { Mistake }
import ../state/camera
import ../state/document

const sample =
  "Checkout calls Gift cards 40\nGift cards reads balances 1,200\nGift cards writes balances 35"

// This outlives the dialog, so that a stray click outside it doesn't lose what was typed.
var text = ""

pub view PasteWires(on.close) {
  var mistake: Mistake? = none

  fn add() {
    lines = wire_text.read(@text) catch found {
      @mistake = found
      return
    }

    document.change((edit it) => wire_text.add_to(edit it, lines))
    camera.fit()
    toasts.show("Read {lines.size.with_noun("wire", "wires")}.", kind: :success)
    @text = ""
    on.close()
  }

  // The field keeps Tab, and its own way out is Escape, which here closes the dialog. So Shift+Tab
  // goes round to the last button.
  fn leave_field(key: KeyEvent) {
    if key.key != "Tab" or not key.shift { return }
    key.prevent_default()
    Window.focus(if @text.is_blank() { "cancel-paste" } else { "add-pasted" })
  }

  <Dialog
    aria-label="Paste wires"
    class="roomy"
    style.--code-min-height="14rem"
    style.--code-max-height="50vh"
    on.close={on.close()}
  >
    <h2>"Paste wires"</h2>
    <p class="muted">
      "Put each wire on a line, with how many times a minute it's used. Boxes that aren't in the sketch are added, and a wire that's there already gets the new rate."
    </p>
    <CodeField
      aria-label="Wires"
      aria-describedby="paste-keys"
      placeholder={sample}
      indent={"\t"}
      value={edit @text}
      autofocus={true}
      on.keydown={leave_field(event)}
    />
    <p id="paste-keys" class="muted">"Tab types a tab here. Shift+Tab goes to the buttons."</p>
    if @mistake is some(it) {
      <p class="alert danger" role="alert">"Line {it.line_number}: {it.advice}"</p>
    }
    <footer>
      <button id="cancel-paste" on.click={on.close()}>"Cancel"</button>
      <button id="add-pasted" class="primary" disabled={@text.is_blank()} on.click={add()}>
        "Add to the sketch"
      </button>
    </footer>
  </Dialog>
}

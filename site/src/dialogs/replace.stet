// The question that's asked before a sketch is replaced.
import widgets/dialog { AlertDialog }
import ../exchange/files { Replacement }

pub view AskToReplace(replacement: Replacement) {
  <AlertDialog aria-label="Replace this sketch" on.close={files.decline()}>
    <h2>"Replace this sketch?"</h2>
    <p class="muted">
      "{replacement.name} will take its place. Undo can bring it back, but not after a reload, so you may want to keep it in a file."
    </p>
    <footer>
      <button autofocus={true} on.click={files.decline()}>"Cancel"</button>
      <button class="danger" on.click={files.agree(saves_first: false)}>"Replace it"</button>
      <button class="primary" on.click={files.agree(saves_first: true)}>
        "Save to a file first"
      </button>
    </footer>
  </AlertDialog>
}

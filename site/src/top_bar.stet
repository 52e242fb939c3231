// The bar along the top of the page.
import icons { Icon }
import ./state/actions
import ./state/document

pub view TopBar() {
  <header>
    <h1><Icon name={icons.lasso}/><span>"Service Boundary Sketcher"</span></h1>
    <button
      class="ghost icon"
      aria-label="Undo"
      data-tip="Undo"
      disabled={not document.can_undo}
      on.click={actions.undo()}
    >
      <Icon name={icons.undo_2}/>
    </button>
    <button
      class="ghost icon"
      aria-label="Redo"
      data-tip="Redo"
      disabled={not document.can_redo}
      on.click={actions.redo()}
    >
      <Icon name={icons.redo_2}/>
    </button>
  </header>
}

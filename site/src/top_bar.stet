// The bar along the top of the page.
import icons { Icon }
import ./icon_button { IconButton }
import ./state/commands
import ./state/document

pub view TopBar() {
  <header>
    <h1><Icon name={icons.lasso}/><span>"Service Boundary Sketcher"</span></h1>
    <IconButton
      label="Undo"
      icon={icons.undo_2}
      disabled={not document.can_undo}
      on.click={commands.run(:undo)}
    />
    <IconButton
      label="Redo"
      icon={icons.redo_2}
      disabled={not document.can_redo}
      on.click={commands.run(:redo)}
    />
    <IconButton
      label="Help"
      icon={icons.circle_question_mark}
      on.click={commands.run(:open(:help))}
    />
  </header>
}

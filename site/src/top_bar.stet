// The bar along the top of the page.
import icons { Icon }
import uploads
import widgets/menus { Menu, MenuItem }
import ./exchange/files
import ./icon_button { IconButton }
import ./state/commands
import ./state/document

pub view TopBar() {
  <header>
    <h1><Icon name={icons.lasso}/><span>"Service Boundary Sketcher"</span></h1>
    <SketchMenu/>
    <uploads.FileButton
      class="ghost"
      accept=".json"
      multiple={false}
      on.files={for file in value { files.open(file) }}
    >
      "Open"
    </uploads.FileButton>
    <IconButton
      label="Undo"
      icon={icons.undo_2}
      disabled={not document.can_undo}
      on.click={commands.run(:undo)}
    />
    <IconButton
      label="Redo"
      icon={icons.redo_2}
      disabled={not document.can_redo}
      on.click={commands.run(:redo)}
    />
    <IconButton
      label="Help"
      icon={icons.circle_question_mark}
      on.click={commands.run(:open(:help))}
    />
  </header>
}

view SketchMenu() {
  <Menu class="ghost">
    view label() { "Sketch" <Icon name={icons.chevron_down}/> }
    <MenuItem on.click={files.start_blank()}>"Start a blank sketch"</MenuItem>
    <MenuItem on.click={files.open_example()}>"Open the example shop"</MenuItem>
    <hr/>
    <MenuItem on.click={commands.run(:open(:paste))}>"Paste wires…"</MenuItem>
    <MenuItem on.click={commands.run(:open(:wires))}>"List all wires…"</MenuItem>
    <hr/>
    <MenuItem on.click={files.save()}>"Save to a file"</MenuItem>
    <MenuItem on.click={files.save_plan()}>"Download the plan as Markdown"</MenuItem>
  </Menu>
}
